// Holds each access in counted.stet to one step, by reading its source.
//
// The proofs take each call of an access for one step. No claim can count what a function does to a
// field, and a spare read changes no result, so running the code wouldn't show one. These tests
// reject any line that they don't know. test/two_accesses.sh tries them on edits that add work.

const source: Str = embed "counted.stet"

// The lines that are one step. In a line's *shape*, each name is replaced by what it holds.
const step_shapes: List<Text> = [
  "$word",
  "$word = $number",
  "$words[$number]",
  "$words[$number] = $number",
  "$bytes.load_le32($number)",
  "$bytes.store_le32($number, $number)",
  "$table[$number]",
  "$number.trailing_zeros()",
  "$number - $number.leading_zeros()",
]

// A line takes no step if its shape has only these.
const stepless_terms: List<Text> = [
  "$number", "n", "$table.size", "$words.size", "$bytes.size", "@size()", "$count", "$meter.steps",
  "require", "where", "and", "or", "==", "!=", "<", "<=", ">", ">=", "+", "-", "<<", "+=",
]

table held_by_field(type_name: Str) -> Str {
  "Int"                     => "$count"
  "u32"                     => "$word"
  "[u32; n]" or "List<u32>" => "$words"
  "List<u8>"                => "$bytes"
  else                      => "$unknown"
}

// Another type's `where`, or a default, could do work at each call.
table held_by_parameter(type_name: Str) -> Str {
  "Int" or "Size" or "u32" or "u8" => "$number"
  "[u8]"                           => "$table"
  "Meter"                          => "$meter"
  else                             => "$unknown"
}

test "each counted access makes one read, write, scan or lookup" {
  accesses = source.words().filter_map(word => word.strip_suffix(".calls.size"))
  expect not accesses.is_empty()
  access = declared(each(accesses))
  var names = fields_of(access.owner(), "@")
  for parameter in between(access.head, "(", ")").split_text(", ") {
    if parameter.trim_prefix("edit ") == "self" { continue }
    (name, type_name) = name_and_type(parameter)
    expect held_by_parameter(type_name) != "$unknown"
    names[name] = held_by_parameter(type_name)
  }

  expect access.head.cut(')').1 is some(" \{" | " -> Int \{" | " -> u32 \{" | " -> u8 \{")
  work = access.statements.filter(line => not takes_no_step(line, names))
  expect work.map(line => shape_of(line, names)) is [shape] and step_shapes.has(shape)
}

test "nothing else that runs with an access takes a step" {
  for code in declarations() {
    // An import or a part could give an access code that isn't read here.
    expect code.kind is "type" | "fn" | "const"

    // A type's `where` may run at each write, and a `require` may call `size`.
    if code.kind == "type" {
      expect code.takes_no_step_after("}", fields_of(code.name, ""))
    } else if code.name.ends_with(".size") {
      expect code.takes_no_step_after("(self) -> Size \{", fields_of(code.owner(), "@"))
    }
  }
}

// ---- The reader of source ----

data Declaration { kind: Text, name: Text, head: Text, statements: List<Text> = [] }

fn Declaration.owner(self) -> Str { @name.cut('.').0 }

fn Declaration.takes_no_step_after(self, start: Str, names: Map<Text, Text>) -> Bool {
  @head.cut_text(start).1 is some(rest)
    and takes_no_step(rest.trim_suffix("}"), names)
    and @statements.all(line => takes_no_step(line, names))
}

// The compiler insists on a file's indentation, so that shows where each piece starts.
fn declarations() -> List<Declaration> {
  modifiers = ["pub", "inline", "unique", "spec", "proof"]
  var found = List<Declaration>()
  for line in source.lines() {
    code = line.cut_text("//").0.trim_end()
    if code.is_empty() or code == "}" { continue }
    if code[0].is_letter() {
      words = code.split_in(ascii_set(" (<")).filter(word => not modifiers.has(word))
      found.push(Declaration { kind: words[0], name: words[1], head: code })
      continue
    }

    edit statements = found[found.size - 1].statements
    if statements.is_empty() or not (code.starts_with("   ") or code.starts_with("  }")) {
      statements.push(code.trim())
    } else {
      statements[statements.size - 1].add(" {code.trim()}")
    }
  }

  found
}

fn declared(name: Str) -> Declaration {
  declarations().first_where(code => code.name == name) else panic("{name} isn't in counted.stet")
}

// Each type has one field. This maps its name, written after `prefix`, to what it holds.
fn fields_of(owner: Str, prefix: Str) -> Map<Text, Text> {
  (name, type_name) = name_and_type(between(declared(owner).head, "\{ ", " }"))
  Map.of_pairs([("{prefix}{name}", "{held_by_field(type_name)}")])
}

fn name_and_type(declaration: Str) -> (Str, Str) {
  (left, some(type_name)) = declaration.cut_text(": ") else panic("{declaration} has no type")
  (left.cut_last(' ').1 else left, type_name)
}

fn between(text: Str, open: Str, close: Str) -> Str {
  (_, some(rest)) = text.cut_text(open) else panic("{text} has no {open}")
  (inside, some(_)) = rest.cut_text(close) else panic("{text} has no {close}")
  inside
}

fn takes_no_step(line: Str, names: Map<Text, Text>) -> Bool {
  // A claim never runs, but a variable can be named `claim` too.
  if line.strip_prefix("claim ") is some(rest) { return rest.trim()[0] is not '=' | ':' }
  shape_of(line.replace(",", " "), names).words().all(term => stepless_terms.has(term))
}

fn shape_of(line: Str, names: Map<Text, Text>) -> Text {
  var shape = "", name = ""
  for char in "{line} ".chars {
    if char is 'a'..='z' | 'A'..='Z' | '0'..='9' | '_' | '@' {
      name.push_char(char)
    } else {
      shape.add(if name.to_int() is not none { "$number" } else { names.get(name) else name })
      shape.push_char(char)
      name.clear()
    }
  }

  shape.trim_end()
}
