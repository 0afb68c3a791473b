// A tour of the format: flip its bits, or pick any of its values, and see where that is on the
// line.
import ./format { Tiny, exponent_count }
import ./number_line { NumberLine }
import ./numerals { decimal }
import ./picks { Pick }
import ./viewport { Viewport }

var chosen = Tiny { code: 41 }

pub view FormatScreen() {
  <section class="sheet">
    <div class="anatomy">
      <div class="about">
        <h2 id="subject">"The whole format"</h2>
        <p>
          "Three bits of exponent choose a power of two, and three bits of fraction choose one of "
          "eight steps from there. So each stretch of the line has eight values, and the further "
          "out it is, the wider its gaps."
        </p>
        <p class="infinity">
          "A result of 124 or more, which is halfway to 128, becomes ∞. That has its own place past "
          "the end of the line. Here it has no bit pattern, and is never an operand."
        </p>
        <p class="faint">
          "A double works the same way, with 11 and 52 bits. It also has a sign and NaNs, which "
          "this format leaves out."
        </p>
      </div>
      <div class="decoder">
        <div class="fields">
          <Field name="exponent" highest={5}/>
          <Field name="fraction" highest={2}/>
        </div>
        <Formula tiny={@chosen}/>
      </div>
    </div>
    <NumberLine
      home={Viewport.whole()}
      picked={Pick.value(@chosen)}
      pickable={:values}
      on.pick={if value is :value(tiny) { @chosen = tiny }}
    />
    <EveryValue/>
  </section>
}

// Three bits to flip, counting down from the `highest`.
view Field(name: Str, highest: Int) {
  <fieldset class.exponent={highest == 5}>
    <legend class="eyebrow">{name}</legend>
    for place in reverse highest - 2..=highest {
      <button
        class="plain bit"
        aria-label="Bit {place}"
        aria-pressed={@chosen.has_bit(place)}
        on.click={@chosen = @chosen.flipped(place)}
      >
        if @chosen.has_bit(place) { "1" } else { "0" }
      </button>
    }
  </fieldset>
}

view Formula(tiny: Tiny) {
  // The significand counts in eighths too, so it's written just as a point on the line is.
  <p class="formula mono" role="status">
    <span class="power">{tiny.power()}</span>
    " × "
    <span class="significand">{decimal(tiny.significand())}</span>
    " = "
    <b>{decimal(tiny.eighths())}</b>
  </p>
  <p class="faint recipe">
    if tiny.exponent() == 0 {
      "Exponent 0 is subnormal, so that's 1, times 0 + {tiny.fraction()}/8."
    } else {
      "That's 2^({tiny.exponent()} − 1), times 1 + {tiny.fraction()}/8."
    }
  </p>
}

view EveryValue() {
  <div class="stretches">
    for exponent in 0..exponent_count {
      gap = decimal(format.gap_for(exponent))
      <div class="stretch" role="group" aria-label="Exponent {exponent}">
        <span class="faint">
          <span class="power mono">{exponent.to_radix(2, width: 3)}</span>" gap {gap}"
        </span>
        for tiny in Tiny.all().filter(it => it.exponent() == exponent) key tiny.code {
          <button class="plain mono" aria-pressed={tiny == @chosen} on.click={@chosen = tiny}>
            {decimal(tiny.eighths())}
          </button>
        }
      </div>
    }
  </div>
}
