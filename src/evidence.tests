fn chance(coincidences: [F64], disagreements: Size) -> F64? {
  var evidence = Evidence {}
  for coincidence in coincidences {
    evidence.add_agreement(Clue { support: agreement(coincidence), standing: :disputed })
  }

  evidence.overlap += disagreements
  evidence.judge(Suspect { peers: 1, accuracy: 0.8 }, Options {})?.chance
}

test "the chance of dependence follows Bayes' rule" {
  // Four agreements that each had a chance of a half, and one disagreement.
  ratio = (1.5.powi(4) * 0.5 + 1.8.powi(4) * 0.2 + 1.98.powi(4) * 0.02) / 3.0
  expect chance([0.5; 4], 1) is some(found)
    and found.is_near(0.05 * ratio / (0.05 * ratio + 0.95), 1e-12)
}

test "two rare mistakes count for more than twenty likely answers" {
  expect chance([0.01, 0.01, 0.9, 0.9, 0.9], 0) is some(found) and found > 0.99
  expect chance([0.9; 20], 0) is some(found) and found < 0.25
}

test "disagreements outweigh a chance mistake" {
  expect chance([0.01, 0.9, 0.9, 0.9], 8) is some(found) and found < 0.01
}

test "right answers can't raise the odds by more than a factor of e, however many" (
  right: u16,
  disagreements: u16,
) {
  seen = Evidence { overlap: Int(right) + disagreements, agreements: right, right, disputed: 1 }
  suspect = Suspect { peers: 1, accuracy: each(0.01, 0.5, 0.99) }
  if seen.judge(suspect, Options { prior_dependence: 0.5 }) is some(found) {
    expect found.log_odds <= 1.0
  }
}

test "four subjects are too few to judge a pair, whatever they show" {
  expect chance([0.0001; 4], 0) is none and chance([], 4) is none
}

test "overwhelming evidence doesn't overflow" {
  expect chance(List.filled(10_000, 1e-9), 0) == 1.0 and chance([], 1_000_000) == 0.0
}

// `opposed` has the standings of the agreements that aren't unopposed.
fn is_thin(
  opposed: [Standing],
  agreements: Size,
  disagreements: Size,
  are_vouched_for: Bool = false,
) -> Bool {
  var evidence = Evidence {}
  for at in 0..agreements {
    evidence.add_agreement(Clue { standing: opposed.get(at) else :unopposed })
  }

  evidence.overlap += disagreements
  evidence.is_thin(are_vouched_for)
}

test "a thin case has over two disagreements for each disputed value, and none refuted" {
  expect is_thin([:disputed, :disputed], agreements: 100, disagreements: 5)
  expect not is_thin([:disputed, :disputed], agreements: 100, disagreements: 4)
  expect not is_thin([:refuted], agreements: 100, disagreements: 1000)
  expect not is_thin([], agreements: 1, disagreements: 0)
}

test "a thin case has over seven agreements for each disputed value" {
  expect is_thin([:disputed, :disputed], agreements: 15, disagreements: 1000)
  expect not is_thin([:disputed, :disputed], agreements: 14, disagreements: 1000)
}

test "for a thin case, sources that are vouched for only have to differ once" {
  expect is_thin([:disputed, :disputed], agreements: 15, disagreements: 1, are_vouched_for: true)
  expect not is_thin([], agreements: 15, disagreements: 0, are_vouched_for: true)
  expect not is_thin([:disputed], agreements: 7, disagreements: 1, are_vouched_for: true)
  expect not is_thin([:refuted], agreements: 15, disagreements: 1, are_vouched_for: true)
}
