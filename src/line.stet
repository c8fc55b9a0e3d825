// Decides what kind of line the cook has typed, or why it can't be trusted to be any. What the line
// says is then up to reader.
import unicode
import ./absence { Reason }
import ./clock

pub type Setting = dinner | start | spare | bowls | washing | preheating

pub type Line =
  | ignored
  | recipe(name: Str)
  | setting(Setting, value: Str)
  | absence(Reason, times: Str)
  | step(title: Str, details: Str)
  | refused(Slip)

// A line that has more than one of these is refused for the one that's listed first.
pub type Slip =
  | comment_or_step           // #1 Chop: 5 min, no wait
  | hidden_character          // Any line but a comment
  | recipe_or_step            // Recipe check: 5 min, no wait
  | setting_or_step           // Washing: 10 min
  | unknown                   // Knead
  | step_without_recipe       // Knead: 5 min, no wait
  | colon_in_length           // Rise 1:30 h, no wait
  | colon_in_length_or_title  // Rise: 1: 30 h, no wait
  | colon_in_name             // Step 1: Knead: 5 min, no wait

// `text` has single spaces between its words, and none around them. `is_in_recipe` says whether
// there's a recipe anywhere above it.
pub fn classify(text: Str, is_in_recipe: Bool) -> Line {
  if text.is_empty() { return :ignored }
  if text.strip_prefix("#") is some(comment) {
    is_numbered = comment.chars.first() is some(c) and unicode.is_digit(c)
    return if is_numbered { :refused(:comment_or_step) } else { :ignored }
  }

  if text.chars.any(c => c.is_unsafe_to_print()) { return :refused(:hidden_character) }

  (word, rest) = split_word(text)
  (title, details) = text.cut_last(':')
  keyword = keyword_of(word) else return step_line(title, details, is_in_recipe)
  match reading(keyword, ending_of(details), rest_of(rest), is_in_recipe) {
    :as_keyword => keyword_line(keyword, rest)
    :as_step => step_line(title, details, is_in_recipe)
    :unclear => :refused(if keyword == :recipe { :recipe_or_step } else { :setting_or_step })
  }
}

// Returns the first word, in lower case and without a colon after it, and the rest of the text.
pub fn split_word(text: Str) -> (Text, Str) {
  (word, rest) = text.cut(' ')
  (word.trim_suffix(":").lower_ascii(), rest else "")
}

type Keyword = recipe | setting(Setting) | absence(Reason)

fn keyword_of(word: Str) -> Keyword? {
  if word == "recipe" { return :recipe }
  if Setting.from_name(word) is some(setting) { return :setting(setting) }
  :absence(try Reason.from_name(word))
}

// What comes after a line's last colon.
type Ending =
  | list          // A digit first, and a comma: "Start the dough: 5 min, no wait"
  | only_length   // "Washing: 10 min"
  | length_first  // "Out to cool: 5 min no wait"
  | other         // "dinner 18:30", or a line with no colon

fn ending_of(details: Str?) -> Ending {
  typed = (details else return :other).trim()
  if typed.contains(",") and typed.get(0)?.is_digit() == true { return :list }
  text = typed.lower_ascii()
  if clock.looks_like_length(text) { return :only_length }
  words = text.words().list()
  has_length = [1, 2].any(count => clock.looks_like_length(words.first_items(count).join(" ")))
  if has_length { :length_first } else { :other }
}

// What comes after a line's first word.
type Rest =
  | number          // "out 10:00 to 11:30"
  | numbered_title  // A number, and a colon with a space after it: "Spare 2 eggs: 5 min"
  | title           // A letter first, or such a colon: "Spare ribs", "Spare (if any): 5 min"
  | other           // "spare -5 min", or nothing

fn rest_of(rest: Str) -> Rest {
  has_title_colon = rest.contains(": ")
  if rest.get(0)?.is_digit() == true {
    return if has_title_colon { :numbered_title } else { :number }
  }

  begins_with_letter = rest.chars.first() is some(c) and unicode.is_letter(c)
  if has_title_colon or begins_with_letter { :title } else { :other }
}

type Reading = as_keyword | as_step | unclear

// A step's title may begin with a keyword. The first row that matches wins. A line that begins with
// "Spare", "Out" or "Asleep" is read as a step on less evidence than the others, so that a step
// such as "Spare ribs: 1 h" is told what it lacks, and not that it's a bad setting.
table reading(keyword: Keyword, ending: Ending, rest: Rest, is_in_recipe: Bool) -> Reading {
  :recipe          | :list or :only_length         | _                         | _ => :unclear
  _                | :list                         | _                         | _ => :as_step
  :setting(:spare) | _                             | :title or :numbered_title | _ => :as_step
  :setting(_)      | :only_length                  | _                         | true => :unclear
  :absence(_)      | :only_length or :length_first | _                         | _ => :as_step
  :absence(_)      | _                             | :title or :other          | true => :as_step
  else => :as_keyword
}

fn keyword_line(keyword: Keyword, rest: Str) -> Line {
  match keyword {
    :recipe => if rest.has(':') { :refused(:colon_in_name) } else { :recipe(rest) }
    :setting(setting) => :setting(setting, rest)
    :absence(reason) => :absence(reason, rest)
  }
}

// These are the two sides of the line's last colon, and `after` is none if it has no colon.
fn step_line(title: Str, after: Str?, is_in_recipe: Bool) -> Line {
  details = after else return :refused(:unknown)
  if not is_in_recipe { return :refused(:step_without_recipe) }
  if colon_slip(title, details) is some(slip) { return :refused(slip) }
  :step(title.trim(), details)
}

fn colon_slip(title: Str, details: Str) -> Slip? {
  // "Rise 1:30 h" would otherwise be a step called "Rise 1" that takes 30 hours.
  if title.bytes.last()?.is_digit() == true and details.get(0)?.is_digit() == true {
    return :colon_in_length
  }

  // So would "Rise: 1: 30 h", if the cook were only told to take a colon out.
  after_colon = try title.cut_last(':').1
  if is_bare_number(after_colon.trim()) { :colon_in_length_or_title } else { :colon_in_name }
}

fn is_bare_number(text: Str) -> Bool {
  (whole, fraction) = text.cut('.')
  [whole, fraction else "0"].all(
    part => not part.is_empty() and part.chars.all(c => unicode.is_digit(c))
  )
}
