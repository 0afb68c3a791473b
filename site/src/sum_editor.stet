// Builds a sum from menus, so that every term is one of the format's values.
import icons { Icon }
import ./bench
import ./format { Tiny }
import ./numerals { decimal }
import ./sums { Operator, Step, Sum }

pub view SumEditor() {
  sum = bench.sum

  <div class="terms">
    if sum.second is not none { <span>"("</span> }
    <ValueMenu
      label="First number"
      tiny={sum.start}
      on.choose={bench.set_sum(Sum { ..sum, start: value })}
    />
    <StepMenus
      operator_label="First operation"
      operand_label="Second number"
      step={sum.first}
      on.choose={bench.set_sum(Sum { ..sum, first: value })}
    />
    if sum.second is some(second) {
      <span>")"</span>
      <StepMenus
        operator_label="Second operation"
        operand_label="Third number"
        step={second}
        on.choose={bench.set_sum(Sum { ..sum, second: value })}
      />
    }
  </div>
  <div class="tools">
    <button on.click={bench.toggle_second_step()}>
      <Icon name={if sum.second is none { icons.plus } else { icons.minus }}/>
      if sum.second is none { "Add a step" } else { "Remove a step" }
    </button>
    <button disabled={sum.second is none} on.click={bench.set_sum(sum.reordered())}>
      <Icon name={icons.arrow_left_right}/>"Swap the steps"
    </button>
    <button on.click={bench.find_example()}>
      <Icon name={icons.search}/>"Find a sum that exposes “{bench.belief.nickname}”"
    </button>
  </div>
}

view StepMenus(operator_label: Str, operand_label: Str, step: Step, on.choose: Step) {
  <select
    aria-label={operator_label}
    value={step.operator}
    on.change={on.choose(Step { ..step, operator: value })}
  >
    for operator in Operator.all { <option value={operator.name}>{operator.symbol}</option> }
  </select>
  <ValueMenu
    label={operand_label}
    tiny={step.operand}
    on.choose={on.choose(Step { ..step, operand: value })}
  />
}

view ValueMenu(label: Str, tiny: Tiny, on.choose: Tiny) {
  fn choose(text: Str) {
    if Tiny.all().first_where(it => decimal(it.eighths()) == text) is some(chosen) {
      on.choose(chosen)
    }
  }

  <select aria-label={label} value={decimal(tiny.eighths())} on.change={choose(value)}>
    for option in Tiny.all() key option.code { <option>{decimal(option.eighths())}</option> }
  </select>
}
