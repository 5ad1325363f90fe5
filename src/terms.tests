test "every field is read by its name" {
  text = """
    \{"grace_days": 30, "tail_offer_days": 60,
     "free_tail": \{"years": 5, "min_age": 55, "max_lapse_days": 31,
       "leave_counts": true, "survives_return": true}}
    """

  free_tail = FreeTailTerms {
    years: 5,
    min_age: 55,
    max_lapse_days: 31,
    leave_counts: true,
    survives_return: true,
  }

  expect json.decode_strict<Terms>(text) == Terms { grace_days: 30, tail_offer_days: 60, free_tail }
}

test "terms that leave a benefit out don't grant it" {
  expect json.decode_strict<Terms>("\{}")
    == Terms { grace_days: 0, free_tail: none, tail_offer_days: 0 }
  expect json.decode_strict<Terms>(`{"free_tail": {"years": 5, "min_age": 55}}`).free_tail
    == FreeTailTerms {
      years: 5,
      min_age: 55,
      max_lapse_days: 0,
      leave_counts: false,
      survives_return: false,
    }
}

test "a negative number, or a free tail without its conditions, is refused" {
  text = each(
    `{"grace_days": -1}`,
    `{"tail_offer_days": -1}`,
    `{"free_tail": {"years": 5}}`,
    `{"free_tail": {"min_age": 55}}`,
    `{"free_tail": {"years": 5, "min_age": 55, "max_lapse_days": -1}}`,
  )

  expect json.decode_strict<Terms>(text) fails _
}
