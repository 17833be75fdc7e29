// Which declarations are accepted. By rule 10 in NOTES.md, they never contradict each other.
import copycat { Claims, Refusal }

// a is first-hand, b copies a, and c copies b.
fn chain() -> Claims {
  var claims = Claims.new()
  claims.declare_first_hand("a")
  claims.declare_copier("b", "a")
  claims.declare_copier("c", "b")
  claims
}

test "a refusal names the source and the reason, and changes nothing" {
  var claims = chain()
  expect claims.declare_copier("d", "d") fails Refusal { source: "d", reason: :copies_itself }
  expect claims.declare_copier("b", "c") fails Refusal { source: "b", reason: :copies_itself }
  expect claims.declare_copier("a", "d") fails Refusal {
    source: "a",
    reason: :first_hand_and_copier,
  }

  expect claims.declare_first_hand("c") fails Refusal {
    source: "c",
    reason: :first_hand_and_copier,
  }

  expect claims == chain()
  expect "{Refusal { source: "b", reason: :copies_itself }}" == "b would copy itself"
}

test "a contradiction and a refusal read as sentences" {
  var claims = Claims.new()
  claims.add("Atlas", "bakery", "7:00")
  expect claims.add("Atlas", "bakery", "8:00") fails contradiction
    and "{contradiction}" == "Atlas gives both 7:00 and 8:00 for bakery"

  claims.declare_first_hand("Atlas")
  expect claims.declare_copier("Atlas", "Beacon") fails refusal
    and "{refusal}" == "Atlas would be both first-hand and a copier"
}

test "a declaration can be repeated, and a source can copy its original's original" {
  var claims = chain()
  claims.declare_copier("c", "b")
  claims.declare_first_hand("a")
  expect claims == chain()

  claims.declare_copier("c", "a")
  expect claims.declared.originals.of("c").sorted() == ["a", "b"]
}

test "a source that's withdrawn can be first-hand, and is still copied" {
  var claims = chain()
  claims.withdraw_declarations("b")
  claims.declare_first_hand("b")
  expect claims.declared.originals.of("c") == ["b"]
  expect not claims.declared.originals.has_any("b")
}

type Name = u8 where it < 5
type Step = copier(Name, Name) | first_hand(Name) | withdraw(Name)

fn leads(links: [(Name, Name)], from: Name, to: Name) -> Bool {
  max_depth 10

  from == to or links.any(((source, original)) => source == from and leads(links, original, to))
}

test "declarations match a plain list, in whatever order they were accepted" (steps: List<Step>) {
  var claims = Claims.new(), links = List<(Name, Name)>(), first_hand = List<Name>()
  for step in steps {
    match step {
      :copier(source, original) if leads(links, original, source) => {
        expect claims.declare_copier("{source}", "{original}") fails Refusal {
          reason: :copies_itself,
          ..,
        }
      }
      :copier(source, original) if first_hand.has(source) => {
        expect claims.declare_copier("{source}", "{original}") fails Refusal {
          reason: :first_hand_and_copier,
          ..,
        }
      }
      :copier(source, original) => {
        claims.declare_copier("{source}", "{original}")
        links.push_unique((source, original))
      }
      :first_hand(source) if links.any(link => link.0 == source) => {
        expect claims.declare_first_hand("{source}") fails Refusal {
          reason: :first_hand_and_copier,
          ..,
        }
      }
      :first_hand(source) => {
        claims.declare_first_hand("{source}")
        first_hand.push(source)
      }
      :withdraw(source) => {
        claims.withdraw_declarations("{source}")
        links.retain(link => link.0 != source)
        first_hand.retain(name => name != source)
      }
    }
  }

  var backward = Claims.new()
  for (source, original) in links.reversed() { backward.declare_copier("{source}", "{original}") }
  for source in first_hand.reversed() { backward.declare_first_hand("{source}") }
  expect claims == backward
}
