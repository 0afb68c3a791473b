// Which of the page's screens is showing.

pub table Screen | title: Str {
  drill          | "Drill"
  workbench      | "Workbench"
  format         | "The format"
  history        | "History"
}

pub var screen = Screen.drill

pub fn show(next: Screen) { @screen = next }
