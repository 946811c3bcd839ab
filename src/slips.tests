// Makes up a careless writer's lines, and judges each SUBMIT and DISCARD among them by the replies
// that came before it. scenes/slips.tests sends them to the real server.
import random
import ./facts { pick }

// The commands whose refusal isn't a slip.
const harmless: List<Text> = [
  "submit", "fetch", "close", "help", "when", "dates", "order", "alive", "constrains", "stories",
  "drafts", "show", "mentions",
]

const others: List<Text> = [
  "open", "revise", "state", "retract", "discard", "withdraw", "leave", "quit", "login", "opne",
  "wehn", "submit;", "é",
]

const arguments: List<Text> = [
  "",
  "1",
  "9",
  "x",
  "X",
  "x y z",
  "anyway",
  "anyway now",
  "event x; x before x",
  "event x; x in",
]

// Drafts are named after `at`, so that one is often opened again, and there's soon a new one.
pub fn random_line(edit rng: random.Rng, at: Int) -> Text {
  line = match rng.below(115) {
    0..=19 => "open s{at / 8}"
    20..=34 => "state event x; x after 2200"
    35..=54 => "submit"
    55..=57 => "submit anyway"
    58..=61 => ""
    62..=64 => "revise s{rng.below(at / 8 + 1)}"
    65..=84 => "{pick(edit rng, harmless)} {pick(edit rng, arguments)}"
    85..=97 => "discard"
    98..=99 => "discard anyway"
    else => "{pick(edit rng, others)} {pick(edit rng, arguments)}"
  }

  if line == "quit " { return "quit now" }  // The session has to go on.
  (command, rest) = line.cut(' ')
  if rng.below(2) == 0 { line } else { " {command.upper_ascii()}\t{rest else ""} \r" }
}

// `replies` has the first line of each reply. Returns what it saw, so that a test can tell what it
// has covered: each plain SUBMIT or DISCARD that one refusal decided, and the command refused.
pub fn judge(lines: [Text], replies: [Str]) -> Set<Text> {
  expect replies.size == lines.size
  var is_open = false, refused = List<Text>(), seen = Set<Text>()
  var opened = "", accepted = Set<Text>()
  for at, line in lines {
    (request, reply) = (line.lower_ascii().words().list().join(" "), replies[at])
    (command, argument) = request.cut(' ')
    has_slip = refused.any(it => it != "" and not harmless.has(it))
    if command is "submit" | "discard" and (argument is none or argument == "anyway") {
      if not is_open {
        expect reply.starts_with("ERR no-draft ")
      } else if has_slip and argument is none {
        expect reply.starts_with("ERR incomplete ")
          and reply.contains("{command.upper_ascii()} anyway")
      } else if command == "discard" {
        expect reply == "OK"
      } else {
        success = if accepted.has(opened) { "OK revised" } else { "OK accepted" }
        expect reply == success or reply.starts_with("ERR empty ")
      }

      if is_open and argument is none and refused.size == 1 {
        seen.add("{command} after {refused[0]}")
      }
    } else {
      expect reply is not ("OK accepted" | "OK revised")
        and not reply.starts_with("ERR incomplete ")
    }

    if reply == "OK accepted" { accepted.add(opened) }
    if reply == "OK withdrawn" { _ = accepted.swap_remove(argument else "") }

    if command is "open" | "revise" {
      is_open = reply.starts_with("OK")
      opened = argument else ""
      refused.clear()
    } else if reply.starts_with("ERR ") or reply.starts_with("CONFLICT ") {
      refused.push(command)
    } else if command is "submit" | "discard" | "leave" {
      is_open = false
    }
  }

  seen
}

// A refused OPEN or REVISE leaves no draft to submit or discard.
pub fn all_there_is_to_see() -> Set<Text> {
  refused = harmless + others.filter(it => it != "open" and it != "revise") + [""]
  Set.of<Text>(refused.flat_map(it => ["submit after {it}", "discard after {it}"]))
}
