// What a p-value means for a conclusion.
import ./figure { Figure }

// A significance level. It's exact, and not a rounded figure.
pub type Alpha { level: Figure }

pub Alpha is Shown, FromText {
  misfit = "has to be between 0 and 1"

  fn text(self) -> Text { @level.printed }

  fn read(text: Str) -> Alpha? {
    level = try Figure.read(text)
    if 0.0 < level.float() < 1.0 { Alpha { level } } else { none }
  }
}
