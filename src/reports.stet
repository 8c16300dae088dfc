// What the preview and a check's report have in common.
import printf
import ./outline { Language }

// The first line about an edition, such as "Amharic (am): complete".
pub fn heading(language: Language, state: Str) -> Text {
  "{language.name} ({language.code}): {state}"
}

// Names and notes come from other people, and could hold a terminal's escape codes.
pub fn join_safely(lines: [Text]) -> Text {
  lines.map(line => printf.replace_control_chars(line) + "\n").join("")
}
