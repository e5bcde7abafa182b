// Reads a show file. README.md describes the format.
import unicode
import ./cue_line { CueKind, CueLine, check_hold }
import ./fields { Field, Fields }
import ./mistake { mistake }
import ./show { Cue, Flush, Nozzle, Pump, Show, Tempo, aim_for, are_distinct, is_listed, is_wired }

// `line` is none if the trouble is with the file as a whole.
pub data InvalidShow { line: Size?, message: Text }

pub fn parse(text: Str) -> Show {
  claim if succeeds { is_wired(result) }
  claim if succeeds and result.flush is some(flush) {
    every nozzle in result.nozzles { flush.hold > nozzle.close_delay }
  }

  var draft = Draft {}
  for index, line in with_lf_endings(text.trim_prefix("\u{feff}")).lines() {
    draft.add_line(line, index + 1) catch e {
      fail InvalidShow { line: index + 1, message: e.message }
    }
  }

  pump = draft.pump else fail InvalidShow { line: none, message: "the show has no pump line" }
  nozzles = draft.nozzles.values()

  // This has to wait for the last line, since the flush also covers the nozzles below it.
  if draft.flush is some(flush) and nozzles.max_by(nozzle => nozzle.close_delay) is some(slowest) {
    check_hold(flush.hold, slowest) catch e {
      fail InvalidShow { line: flush.line, message: e.message }
    }
  }

  Show { pump, tempo: draft.tempo, nozzles, cues: draft.cues, flush: draft.flush }
}

// LF, CR LF and a lone CR each end one line.
fn with_lf_endings(text: Str) -> Text { text.replace("\r\n", "\n").replace("\r", "\n") }

// All that the lines so far have said.
type Draft {
  pump: Pump? = none,
  tempo: Tempo? = none,
  nozzles: Map<Text, Nozzle> = Map(),
  cues: List<Cue> = [],
  flush: Flush? = none,
}
  claim every name, nozzle in @nozzles { nozzle.name == name }
  claim are_distinct(@nozzles.values())
  claim every cue in @cues {
    every jet in cue.jets { is_listed(jet.nozzle, @nozzles.values()) }
  }

fn Draft.add_line(edit self, line: Str, number: Size) {
  words = line.cut('#').0.words().list()
  match words[..] {
    [] => {}
    ["tempo", value] => {
      if @tempo is not none { fail mistake("the tempo is already set") }
      @tempo = Field { key: "tempo", value }.tempo()
    }
    ["tempo", ..] => fail mistake("expected one number of beats a minute, as in: tempo 96")
    ["pump", ..] => @set_pump(Fields(words[1..]))
    ["nozzle", ..] => @add_nozzle(name_in(words), Fields(words[2..]))
    ["flush", ..] => @set_flush(number, Fields(words[1..]))
    else => {
      kind = CueKind.from_name(words[0]) else fail mistake(
        "expected tempo, pump, nozzle, flush, jet, wave or meet, but found {words[0]}"
      )
      @add_cues(kind, name_in(words), number, Fields(words[2..]))
    }
  }
}

// A name never needs quoting in the valve list, and can't pass for a spreadsheet's formula.
fn name_in(words: [Str]) -> Text {
  name = words.get(1) else ""
  if name.is_empty() or name.has('=') { fail mistake("expected a name after {words[0]}") }
  is_plain = name.char_list().all(c => unicode.is_letter(c) or c is '0'..='9' | '_' | '-')
  if not is_plain or name.starts_with("-") {
    fail mistake("{name} isn't a name: use letters, digits, _ and -, and don't start with -")
  }

  name
}

fn Draft.set_pump(edit self, take fields: Fields) {
  if @pump is not none { fail mistake("the show already has a pump") }
  @pump = Pump { flow: fields.required("flow").capacity(), head: fields.required("head").height() }
  fields.finish()
}

fn Draft.add_nozzle(edit self, name: Str, take fields: Fields) {
  if @nozzles.has(name) { fail mistake("there's already a nozzle named {name}") }
  x = fields.required("x").position()
  bore = fields.required("bore").bore()
  tilt = fields.optional("tilt")?.tilt() else 0
  open = fields.optional("open")
  close = fields.optional("close") else open
  open_delay = open?.open_delay() else 0
  close_delay = close?.close_delay() else 0
  fields.finish()

  valve = @nozzles.size
  @nozzles[name] = Nozzle { name, valve, x, aim: aim_for(tilt), bore, open_delay, close_delay }
}

fn Draft.set_flush(edit self, line: Size, take fields: Fields) {
  if @flush is not none { fail mistake("the show already has a flush") }
  height = fields.required("height").height()
  hold = fields.required("hold").duration(@tempo).as_hold()
  fields.finish()

  @flush = Flush { line, height, hold }
}

fn Draft.add_cues(edit self, kind: CueKind, name: Str, line: Size, take fields: Fields) {
  nozzles = fields.required("nozzles").items().map(item => @nozzle(item))
  @cues.append(CueLine(kind, fields, @tempo).cues(name, line, nozzles))
}

fn Draft.nozzle(self, field: Field) -> Nozzle {
  claim if succeeds { is_listed(result, @nozzles.values()) }

  @nozzles.get(field.value) else fail mistake("no nozzle named {field.value} is listed above")
}
