// Numbers as the report prints them.

// Adding zero turns -0.0 into 0.0.
pub fn one_place(value: F64) -> Text { (value.round_to(1) + 0.0).to_fixed(1) }

// Has one place, or as many as three if the value needs them.
pub fn in_full(value: F64) -> Text {
  text = value.to_fixed(3).without_trailing_zeros()
  if text.has('.') { text } else { text + ".0" }
}

pub fn percent(share: F64) -> Text { "{one_place(share * 100.0)}%" }

pub fn dollars(amount: F64) -> Text { "${amount.to_fixed(2).with_commas()}" }

pub fn counted(count: Int, noun: Str) -> Text {
  "{count.with_commas()} {noun}{if count == 1 { "" } else { "s" }}"
}

expect one_place(-0.04) == "0.0"
expect [37.0, 39.25, 0.0004].map(value => in_full(value)) == ["37.0", "39.25", "0.0"]
expect dollars(1234.567) == "$1,234.57"
expect counted(1, "hour") == "1 hour"
expect counted(8760, "hour") == "8,760 hours"
