// Compares both lookup routes with a model, which decodes afresh by reading every entry, and calls
// none of the server's code.
import json { Json }
import random { Rng }
import server/cached
import server/scenarios { TestClient, kill, start }
import ./scenes { put_with_siblings, sign_up, with_server }

with scenarios

// ---- Patterns

// The numbers are few, so that patterns overlap and dictionaries compete. The last is private.
const few_numbers: [u16] = [1, 2, 3, 64_512]

type Small = u16 where few_numbers.has(it)
type Part = one(Small) | up_to(Small) | any_number
type Shape = List<Part> where 2 <= it.size <= 3
type Numbers = List<Small> where 2 <= it.size <= 3

fn Part.text(self) -> Text {
  match self {
    :one(n) => "{n}"
    :up_to(n) => "0-{n}"
    :any_number => "*"
  }
}

fn Part.has(self, number: u16) -> Bool {
  match self {
    :one(n) => number == n
    :up_to(n) => number <= n
    :any_number => true
  }
}

fn shape_text(shape: [Part]) -> Text { shape.map(part => part.text()).join(":") }

fn value_text(value: [Small]) -> Text { value.map(number => "{number}").join(":") }

fn fits(shape: [Part], value: [Small]) -> Bool {
  shape.size == value.size and every at, part in shape { part.has(value[at]) }
}

fn count_values(shape: [Part]) -> i128 {
  var count = i128(1)
  for part in shape {
    count *= match part {
      :one(_) => 1
      :up_to(n) => i128(n) + 1
      :any_number => if shape.size == 2 { 65_536 } else { 4_294_967_296 }
    }
  }

  count
}

fn is_tie(a: [Part], b: [Part]) -> Bool {
  a.size == b.size
    and count_values(a) == count_values(b)
    and every at, part in a { few_numbers.any(n => part.has(n) and b[at].has(n)) }
}

// ---- Lookups

// Each entry's meaning names the step that published it, so an old answer can't pass for a new one.
data Published { owner: Size, version: Int, step: Int, shapes: List<Shape>, siblings: List<Int> }

data Candidate {
  asn: Int,
  numbers: List<Int>,
  hop: Int?,
  is_own_hop: Bool,
  published: Published,
  shape: Shape,
}

// What's asked for, beside the list. A `path` may have repeats.
data Filter { only: Int? = none, path: List<Int>? = none }

fn Filter.allows(self, asn: Int, numbers: [Int], value: [Small]) -> Bool {
  path = @path else return @only is none or @only == asn
  numbers.any(number => path.has(number) or (number == value[0] and number != 64_512))
}

fn Filter.hops(self) -> List<Int> {
  var hops = List<Int>()
  for asn in @path else [] { _ = hops.push_unique(asn) }
  hops
}

fn winner(candidates: [Candidate], value: [Small]) -> Candidate? {
  var own = candidates.filter(one => one.asn == value[0])
  if own.is_empty() { own = candidates.filter(one => one.numbers.has(value[0])) }

  (if own.is_empty() { copy candidates } else { own })
    .sorted_by(one => (count_values(one.shape), one.hop else 0, not one.is_own_hop, one.asn))
    .first()
}

fn Candidate.entry(self) -> json.Writer {
  json.object()
    .put("pattern", shape_text(@shape))
    .put("meaning", "Step {@published.step}")
    .put("category", "origin")
}

fn Candidate.publisher(self) -> json.Writer {
  fields = network(@asn, (@asn, @published))
  if @hop is some(hop) { fields.put("hop", hop) } else { fields }
}

fn dictionary_of(model: Map<Int, Published>, number: Int) -> (Int, Published)? {
  if model.get(number) is some(own) { return (number, own) }
  for asn, published in model {
    if published.siblings.has(number) { return (asn, published) }
  }

  none
}

fn network(number: Int, dictionary: (Int, Published)?) -> json.Writer {
  fields = json.object().put("asn", number)
  (asn, current) = dictionary else return fields
  shown = fields.put("operator", "Network {asn}").put("version", current.version)
  if asn == number { shown } else { shown.put("sibling_of", asn) }
}

fn fresh_result(model: Map<Int, Published>, value: [Small], filter: Filter) -> Text {
  hops = filter.hops()
  var candidates = List<Candidate>()
  for asn, published in model {
    // While another member holds a number's dictionary, listing that number counts for nothing.
    held_by_others = model.keys().filter(other => model.get(other)?.owner != published.owner)
    numbers = published.siblings.filter(number => not held_by_others.has(number)) + [asn]
    if not filter.allows(asn, numbers, value) { continue }
    nearest = numbers.filter_map(number => hops.find(number)).min()
    (hop, is_own_hop) = (nearest.map(at => at + 1), nearest == hops.find(asn))
    for shape in published.shapes {
      if fits(shape, value) {
        candidates.push(Candidate { asn, numbers, hop, is_own_hop, published, shape })
      }
    }
  }

  text = value_text(value)
  best = winner(candidates, value)
    else return json.object()
      .put("text", text)
      .put("status", "unknown")
      .put("community", text)
      .finish()

  others =
    model.keys().sorted().filter(asn => asn != best.asn and candidates.any(one => one.asn == asn))

  known = json.object()
    .put("text", text)
    .put("status", "known")
    .put("community", text)
    .object("entry", best.entry())
    .object("published_by", best.publisher())
    .put("also_described_by", copy others.first_items(10))
    .put("also_described_count", others.size)
  if filter.path is none { return known.finish() }

  next = winner(candidates.filter(one => one.asn != best.asn), value) else return known.finish()
  runner_up = json.object().object("entry", next.entry()).object("published_by", next.publisher())
  known.object("runner_up", runner_up).finish()
}

fn fresh_reply(model: Map<Int, Published>, list: [Numbers], filter: Filter) -> Text {
  results = `{"results":[` + list.map(value => fresh_result(model, value, filter)).join(",")
  if filter.path is none { return results + "]}" }
  results
    + `],"path":[`
    + filter.hops().map(asn => network(asn, dictionary_of(model, asn)).finish()).join(",")
    + "]}"
}

// Asks for the list by both routes, so the second reply always comes from the cache.
fn check_lookup(client: TestClient, model: Map<Int, Published>, list: [Numbers], filter: Filter) {
  pasted = list.map(value => value_text(value)).join(",")
  path = filter.path.map(numbers => numbers.map(asn => "{asn},").join("") + "i")
  posted = client.post("/lookup", json.encode(Asked {
    communities: pasted,
    dictionary: filter.only,
    path,
  }))

  kept = cached.Store.add.calls.size
  query = (filter.only.map(asn => "&dictionary={asn}") else "")
    + (path.map(text => "&path={text}") else "")
  got = client.get("/lookup?communities={pasted}{query}")
  expect cached.Store.add.calls.size == kept

  for reply in [posted, got] {
    if filter.only is some(asn) and not model.has(asn) {
      expect reply.status() == 404
    } else {
      expect reply.body == fresh_reply(model, list, filter)
    }
  }
}

data Asked is Json { communities: Text, dictionary: Int?, path: Text? }

// ---- Drawn publishes

type Member = ann | bo
type Step = publish(Member, Small, List<Shape>, List<Int>) | withdraw(Member, Small) | restart

// Generated lists are mostly too short for dictionaries to compete, or for an AS number to be
// withdrawn and used again, so the steps are drawn from a seed.
fn draw_number(edit rng: Rng) -> Small { few_numbers[rng.below(few_numbers.size)] }

fn draw_size(edit rng: Rng) -> Size {
  if rng.below(4) == 0 { 3 } else { 2 }
}

fn draw_shape(edit rng: Rng) -> Shape {
  List.filled_by(draw_size(edit rng), _ => match rng.below(4) {
    0 => Part.any_number
    1 => :up_to(draw_number(edit rng))
    else => :one(draw_number(edit rng))
  })
}

// Any of the numbers, in any order, but seldom one that makes the list a bad one.
fn draw_siblings(edit rng: Rng, asn: Int) -> List<Int> {
  var siblings = List<Int>()
  for number in few_numbers {
    is_bad = number == asn or number == 64_512 or asn == 64_512
    if rng.below(if is_bad { 40 } else { 3 }) == 0 { siblings.push(number) }
  }

  rng.shuffle(edit siblings)
  siblings
}

fn is_taken(model: Map<Int, Published>, asn: Int, sibling: Int) -> Bool {
  model.any((other, published) => other != asn and published.siblings.has(sibling))
}

fn draw_step(edit rng: Rng) -> Step {
  (member, asn) = (if rng.below(5) == 0 { Member.bo } else { :ann }, draw_number(edit rng))
  match rng.below(12) {
    0 => :restart
    1..=3 => :withdraw(member, asn)
    else => :publish(
      member,
      asn,
      List.filled_by(rng.below(6), _ => draw_shape(edit rng)),
      draw_siblings(edit rng, asn),
    )
  }
}

test "after any publishes and withdrawals, a repeated list gets what a fresh decode gives" (
  seed: u64,
) {
  var rng = random.new(seed)
  steps = List.filled_by(30, _ => draw_step(edit rng))
  pasted: List<Numbers> =
    List.filled_by(12, _ => List.filled_by(draw_size(edit rng), _ => draw_number(edit rng)))
  with_server(() => {
    clients = [sign_up("ann"), sign_up("bo")]
    var model = Map<Int, Published>()
    for at, step in steps {
      match step {
        :publish(member, asn, shapes, siblings) => {
          (texts, label) = (shapes.map(shape => shape_text(shape)), "Step {at}")
          entries = texts.map(text => (text[..], label[..]))
          reply = put_with_siblings(clients[Int(member)], asn, entries, siblings)
          if siblings.any(sibling => sibling == asn or sibling == 64_512 or asn == 64_512) {
            expect reply.status() == 400
          } else if any later, shape in shapes {
            shapes[..later].any(other => is_tie(other, shape))
          } {
            expect reply.status() == 422
          } else if model.get(asn) is some(current) and current.owner != Int(member) {
            expect reply.status() == 403
          } else if siblings.any(sibling => is_taken(model, asn, sibling)) {
            expect reply.status() == 409
          } else {
            version = (model.get(asn)?.version else 0) + 1
            expect reply.int_at("version") == version
            model[asn] = Published { owner: Int(member), version, step: at, shapes, siblings }
          }
        }
        :withdraw(member, asn) => {
          status = clients[Int(member)].delete("/dictionaries/{asn}").status()
          expect status == match model.get(asn) {
            none => 404
            some(current) => if current.owner == Int(member) { 204 } else { 403 }
          }

          if status == 204 { _ = model.swap_remove(asn) }
        }
        :restart => {
          kill()
          start([])
        }
      }

      // Lists that share values mustn't be given each other's answers.
      for list in [pasted, pasted.reversed(), copy pasted[1..]] {
        for only in [none, some(1), some(2), some(3)] {
          check_lookup(clients[0], model, list, Filter { only })
        }

        path = List.filled_by(rng.below(6), _ => Int(draw_number(edit rng)))
        check_lookup(clients[0], model, list, Filter { path })
      }
    }
  })
}

fn draw_without_ties(edit rng: Rng) -> List<Shape> {
  var shapes = List<Shape>()
  for _ in 0..6 {
    shape = draw_shape(edit rng)
    if not shapes.any(other => is_tie(other, shape)) { shapes.push(shape) }
  }

  shapes
}

// The crowd grows past ten in any order, so the winner is before, among and after those listed.
test "however many dictionaries describe a value, it gets what a fresh decode gives" (seed: u64) {
  var rng = random.new(seed), numbers = List.filled_by(39, at => at + 1) + [64_512]
  rng.shuffle(edit numbers)
  hops = numbers + List.filled_by(11, at => at + 40)
  crowd = numbers.map(asn => (asn, draw_without_ties(edit rng)))
  pasted: List<Numbers> =
    List.filled_by(8, _ => List.filled_by(draw_size(edit rng), _ => draw_number(edit rng)))
  with_server(() => {
    clients = [sign_up("ann"), sign_up("bo")]
    var model = Map<Int, Published>()
    for at, (asn, shapes) in crowd {
      (owner, texts, label) = (at % 2, shapes.map(shape => shape_text(shape)), "Step {at}")

      // A sibling may have its own dictionary already, get one later or never have one.
      drawn = Set.of(List.filled_by(rng.below(3), _ => rng.below(50) + 1)).keys()
      siblings = drawn.filter(one => asn != 64_512 and one != asn and not is_taken(model, asn, one))
      entries = texts.map(text => (text[..], label[..]))
      reply = put_with_siblings(clients[owner], asn, entries, siblings)
      expect reply.status() == 201
      model[asn] = Published { owner, version: 1, step: at, shapes, siblings }
      check_lookup(clients[0], model, pasted, Filter {})

      path = List.filled_by(rng.below(60), _ => hops[rng.below(hops.size)])
      check_lookup(clients[0], model, pasted, Filter { path })
    }
  })
}
