// Reads saved progress. If it's damaged, it's read a part at a time, so that one costs no other.
import json { Json, RawJson }
import ./catalog
import ./frame { Move }
import ./progress { Progress }

pub fn read_progress(text: Str) -> Progress {
  whole = json.decode_strict<Progress>(text) catch _ { return salvaged(text) }
  ids = whole.cranes.keys() + whole.bests.keys()
  if is_last_job(whole.last_job) and ids.all(id => catalog.has(id)) {
    whole
  } else {
    salvaged(text)
  }
}

// The id is empty until the player first changes job.
fn is_last_job(id: Str) -> Bool { id.is_empty() or catalog.has(id) }

// Progress with its parts still unread.
data Parts is Json {
  last_job: RawJson,
  cranes: Map<Text, RawJson>,
  bests: Map<Text, RawJson>,
  has_loss: Bool = false,
}

fn salvaged(text: Str) -> Progress {
  parts = json.try_decode<Parts>(text) else picked_out(text)
  last_job = if json.try_decode<Text>(parts.last_job.text()) is some(id) and is_last_job(id) {
    some(id)
  } else {
    none
  }

  (cranes, bests) = (readable<List<Move>>(parts.cranes), readable<Size>(parts.bests))
  is_whole =
    last_job is not none and cranes.size == parts.cranes.size and bests.size == parts.bests.size
  Progress { last_job: last_job else "", cranes, bests, has_loss: parts.has_loss or not is_whole }
}

fn readable<T: Json + Owned>(parts: Map<Text, RawJson>) -> Map<Text, T> {
  var values = Map<Text, T>()
  for id, part in parts {
    if catalog.has(id) and json.try_decode<T>(part.text()) is some(value) { values[id] = value }
  }

  values
}

// A JSON reader gives up at one stray character, so this finds each part by its name instead.
fn picked_out(text: Str) -> Parts {
  var parts = Parts { last_job: json.encode_raw(""), cranes: Map(), bests: Map(), has_loss: true }
  var rest = text, field = ""
  while rest.cut_text(`":`) is (before, some(after)) {
    rest = after
    name = before.cut_last('"').1 else continue
    if name is "cranes" | "bests" {
      field = name
    } else if name == "last_job" {
      parts.last_job = leading_value(rest) else continue
    } else if catalog.has(name) and leading_value(rest) is some(value) {
      if field == "cranes" { _ = parts.cranes.get_or_insert(name, value) }
      if field == "bests" { _ = parts.bests.get_or_insert(name, value) }
    }
  }

  parts
}

const value_ends = ascii_set(",}")

// A crane has no list inside it, and no other part has a comma or a brace.
fn leading_value(text: Str) -> RawJson? {
  inside = if text.trim_start().starts_with("[") { try text.find(']') } else { 0 }
  end = inside + try text[inside..].find_in(value_ends)

  // If more moves or digits follow, this end is the damage, and what's before it is only a piece.
  if text.get(end + 1) is some('{' | '0'..='9') { return none }
  RawJson.read_json(text[..end])
}
