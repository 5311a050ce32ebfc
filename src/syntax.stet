// Reads a parameter file. Line breaks only matter to comments, which begin with #.
//
//   version = NAME clause* ("=" value | "{" version* "}" | "[" version* "]") clause* ";"?
//   clause  = "from" DATE | "through" DATE | "enacted" DATE | "cite" TEXT
//   value   = NUMBER | TEXT | "true" | "false" | "repealed"
import scan { Scanner }
import ./clashes
import ./dates { Dates, Day }
import ./tree { Body, Kind, Parameter, Shape, Span, Version }
import ./values
import ./walk

pub const name_bytes = ascii_set_where(c => c is 'a'..='z' | 'A'..='Z' | '0'..='9' | '_' | '-')

// A bare value or a date runs on through these, so that 12,500 is refused as a whole.
const word_bytes = ascii_set_where(c => name_bytes.has(c) or c is '.' | '%' | ',' | '+' | '/')

// The most names that a path in a file can have.
pub const depth_limit = 1000

pub const too_deep = "sections are nested too deeply"

pub data Clauses {
  effective: Day? = none,
  through: Day? = none,
  enacted: Day? = none,
  citation: Text? = none,
  barred: Text? = none,           // A keyword that can't be among them.
  provision_start: Size? = none,  // In an Act, the offset of the provision that they belong to.
}

pub fn parse(source: Str) -> List<Parameter> {
  var input = scanner(source)
  _ = input.eat("\u{feff}")
  parameters = parse_parameters(edit input, none) catch TooDeep(_) { fail input.error(too_deep) }
  check_kinds(input, parameters)
  parameters
}

// A table mustn't become a plain section, whose thresholds aren't checked, even in another version
// of a section around it.
fn check_kinds(input: Scanner, parameters: [Parameter]) {
  var kinds = Map<Text, Kind>()
  walk.each_section(parameters, "", (path, kind, _, span) => {
    if kinds.get_or_insert(path, kind) != kind {
      fail input.error_at(span.start, clashes.table_as_section(path))
    }
  })
}

// `written` has no spaces or comments around it.
pub data Value { written: Text, body: Body }

// Reads the one value or section in `text`.
pub fn one_value(text: Str) -> Value {
  var input = scanner(text)
  value = parse_value(edit input)
  input.expect_end()
  value
}

pub fn parse_value(edit input: Scanner) -> Value {
  _ = input.skip_to_token()
  start = input.offset()
  body = parse_body(edit input) catch TooDeep(_) { fail input.error(too_deep) }
  Value { written: input.text_since(start), body }
}

// A comment runs to the next LF, so it would hide a line that an editor shows after another break.
pub fn scanner(text: Str) -> Scanner {
  var lines = scan.new(text)
  while lines.skip_to_token() is not none {
    _ = lines.eat_chars_while(c => c is not '\n'..='\r' | '\u{85}' | '\u{2028}' | '\u{2029}')
    line_break = lines.offset()
    if not lines.eat_until('\n').is_blank() {
      fail lines.error_at(line_break, "a line has to end with LF or CR LF")
    }
  }

  scan.new(text, scan.Comments { line: "#" })
}

pub fn split_path(dotted: Str) -> List<Text> { dotted.split('.').map(name => Text(name)) }

pub fn is_name(word: Str) -> Bool {
  word.get(0) is some(first)
    and first.is_letter()
    and word.bytes.all(byte => name_bytes.has(byte))
    and word is not "from" | "through" | "enacted" | "cite"
}

// Reads to the closing bracket of the enclosing section, or else to the end of the file.
fn parse_parameters(edit input: Scanner, enclosing: Kind?) -> List<Parameter> {
  max_depth depth_limit

  var parameters = List<Parameter>(), names = Set<Text>()
  loop {
    is_at_end = input.skip_to_token() is none
    if enclosing is some(kind) {
      if input.eat(kind.close) { return parameters }
    } else if is_at_end {
      return parameters
    }

    name = next_name(input)
    if not is_name(name) {
      fail input.error(
        if enclosing is some(kind) { "expected a name or {kind.close}" } else { "expected a name" }
      )
    }

    if names.has(name) {
      fail input.error("the versions of {name} have to be written together")
    }

    names.add(name)
    parameters.push(parse_parameter(edit input, name))
  }
}

fn next_name(input: Scanner) -> Text {
  var ahead = copy input
  ahead.eat_word(name_bytes)
}

fn parse_parameter(edit input: Scanner, name: Str) -> Parameter {
  var versions = List<Version>(), ranks = Set<(Bool, Day, Day)>(), shapes = List<Shape>()
  while input.eat_keyword(name, name_bytes) {
    start = input.offset() - name.size
    version = parse_version(edit input, start)
    if ranks.has(version.dates.rank()) { fail input.error_at(start, clashes.tie(name)) }

    if version.body.shape() is some(shape) { shapes.push_unique(shape) }
    if shapes is [first, second] {
      fail input.error_at(start, clashes.mixed_shapes(name, first, second))
    }

    ranks.add(version.dates.rank())
    versions.push(version)
  }

  Parameter { name, versions }
}

// Reads what follows the name, which began at `start`.
fn parse_version(edit input: Scanner, start: Size) -> Version {
  var clauses = Clauses {}
  parse_up_to_value(edit input, edit clauses)
  body_start = input.offset()
  body = parse_body(edit input)
  parse_clauses(edit input, edit clauses)
  span = Span { start, body: body_start, end: input.offset() }
  _ = input.eat_token(";")
  Version { dates: clauses.dates(input, start), citation: clauses.citation, body, span }
}

pub fn parse_up_to_value(edit input: Scanner, edit clauses: Clauses) {
  parse_clauses(edit input, edit clauses)
  has_equals = input.eat_token("=")
  opens_section = input.skip_to_token() is some('{' | '[')
  if not has_equals and not opens_section { fail input.error("expected =, \{ or [") }
}

fn parse_body(edit input: Scanner) -> Body {
  for kind in Kind.all {
    if input.eat_token(kind.open) { return :section(kind, parse_parameters(edit input, kind)) }
  }

  if input.skip_to_token() == '"' { return :value(parse_quoted(edit input)) }
  start = input.offset()
  word = input.eat_while(word_bytes)
  if word == "repealed" { return :repealed }
  if word is "true" | "false" or values.is_number(word) { return :value(word) }
  fail input.error_at(start, `expected a value, such as 12500.00, 20%, "text", true or repealed`)
}

// Stops straight after the last clause, so that a version's span takes in no later comment.
pub fn parse_clauses(edit input: Scanner, edit clauses: Clauses) {
  loop {
    var ahead = copy input
    keyword = ahead.eat_word(name_bytes)
    match keyword {
      _ if clauses.barred == keyword => {
        fail ahead.error_at(ahead.offset() - keyword.size, "`{keyword}` can't be given here")
      }
      "from" if clauses.effective is none => clauses.effective = parse_day(edit ahead)
      "through" if clauses.through is none => clauses.through = parse_day(edit ahead)
      "enacted" if clauses.enacted is none => clauses.enacted = parse_day(edit ahead)
      "cite" if clauses.citation is none => clauses.citation = parse_quoted(edit ahead)
      "from" | "through" | "enacted" | "cite" => {
        fail ahead.error_at(ahead.offset() - keyword.size, "`{keyword}` is given twice")
      }
      else => return
    }

    if clauses.provision_start is some(start) { check_indent(input, keyword, start) }
    input = ahead
  }
}

// A clause that isn't indented looks like a heading, or like the start of the next provision.
// `input` is straight after the word before the clause.
fn check_indent(input: Scanner, keyword: Str, provision_start: Size) {
  var clause = copy input
  _ = clause.skip_to_token()
  if not clause.text_since(input.offset()).has('\n') { return }
  if indent_at(input.text, clause.offset()) <= indent_at(input.text, provision_start) {
    fail clause.error(
      "`{keyword}` starts a line, so it has to be indented further than the provision that it "
        + "belongs to"
    )
  }
}

// The number of spaces and tabs before the first word on the line that has `offset`.
fn indent_at(source: Str, offset: Size) -> Int {
  line = source[..offset].cut_last('\n').1 else source[..offset].trim_prefix("\u{feff}")
  line[..line.size - line.trim_start().size].bytes.count(byte => byte is ' ' | '\t')
}

fn Clauses.dates(self, input: Scanner, start: Size) -> Dates {
  if @effective is none and @through is none and @enacted is none { return dates.undated }
  (some(effective), some(enacted)) = (@effective, @enacted)
    else fail input.error_at(start, "a dated version needs both `from` and `enacted`")
  if @through is some(last) and last < effective {
    fail input.error_at(start, "`through` is before `from`")
  }

  Dates { effective, through: @through, enacted }
}

fn parse_day(edit input: Scanner) -> Day {
  word = input.eat_word(word_bytes)
  dates.parse_day(word)
    else fail input.error_at(input.offset() - word.size, "expected a real date, as YYYY-MM-DD")
}

// Returns the text as it's written, with its quotes and escapes.
fn parse_quoted(edit input: Scanner) -> Text {
  if not input.eat_token(`"`) { fail input.error("expected a text in double quotes") }
  start = input.offset() - 1
  loop {
    _ = input.eat_chars_while(c => c != '"' and c != '\\' and not c.is_unsafe_to_print())
    if input.eat(`"`) { return input.text_since(start) }
    if input.eat(`\"`) or input.eat(`\\`) { continue }
    fail input.error(match input.peek_byte() {
      none | some('\n' | '\r') => "the text has no closing quote on its line"
      some('\\') => `the only escapes are \" and \\`
      else => "a text can't hold a control character"
    })
  }
}
