// Works out from a page's doctype whether a browser reads it in quirks mode, as the HTML standard
// says. Doctypes are compared in lower case.
import html

// The standard lists the public ids that these begin, of HTML before 4.01 and its dialects.
const old_id_prefixes: List<Text> = [
  "+//silmaril//",
  "-//advasoft ltd//",
  "-//as//",
  "-//ietf//dtd html",
  "-//metrius//",
  "-//microsoft//dtd internet explorer",
  "-//netscape comm. corp.//",
  "-//o'reilly and associates//",
  "-//softquad",
  "-//spyglass//",
  "-//sq//",
  "-//sun microsystems corp.//",
  "-//w3c//dtd html 3",
  "-//w3c//dtd html 4.0 frameset//",
  "-//w3c//dtd html 4.0 transitional//",
  "-//w3c//dtd html experimental",
  "-//w3c//dtd w3 html//",
  "-//w3o//",
  "-//webtechs//",
  "-/w3c/dtd html 4.0 transitional/en",
]

// These only ask for quirks mode if there's no system id.
const loose_id_prefixes: List<Text> = [
  "-//w3c//dtd html 4.01 frameset//",
  "-//w3c//dtd html 4.01 transitional//",
]

const old_system_id = "http://www.ibm.com/data/dtd/v11/ibmxhtml1-transitional.dtd"

// A doctype only counts if nothing but comments and spaces comes before it.
pub fn is_quirky(page: Str) -> Bool {
  var input = html.tokenizer(page)
  loop {
    start = input.position
    match input.next() {
      some(:text(text)) if text.trim().is_empty() => {}
      // The tokenizer gives a doctype as a comment.
      some(:comment(_)) => {
        markup = page[start..input.position].lower_ascii()
        if markup.strip_prefix("<!doctype") is some(doctype) {
          ids = read_ids(doctype.trim_suffix(">")) else return true
          return ids.are_old()
        }
      }
      else => return true
    }
  }
}

data Ids { public: Str = "", system: Str? = none }

// Returns none if the doctype is malformed, or isn't HTML's.
fn read_ids(doctype: Str) -> Ids? {
  if doctype.words().first() != "html" { return none }
  rest = doctype.trim().trim_prefix("html").trim()
  if rest.is_empty() { return Ids {} }
  if rest.strip_prefix("system") is some(id) { return Ids { system: (try cut_quoted(id)).0 } }

  (public, after) = try cut_quoted(try rest.strip_prefix("public"))
  if after.is_empty() { Ids { public } } else { Ids { public, system: (try cut_quoted(after)).0 } }
}

// Returns what's between the quotes that the text starts with, and what follows them.
fn cut_quoted(text: Str) -> (Str, Str)? {
  trimmed = text.trim()
  quote = trimmed.first_bytes(1)
  if quote is not `"` | "'" { return none }
  (inside, after) = trimmed[1..].cut_text(quote)
  (inside, try after)
}

fn Ids.are_old(self) -> Bool {
  @public == "html"
    or @system == old_system_id
    or old_id_prefixes.any(prefix => @public.starts_with(prefix))
    or (@system is none and loose_id_prefixes.any(prefix => @public.starts_with(prefix)))
}
