// How answers print.

part of answer

// The rejections are only printed if there's no outcome.
pub Answer is Shown {
  fn text(self) -> Text {
    match @verdict {
      :no_outcome => "No outcome is consistent:{bulleted(@rejections)}"
      :one(outcome) => "One outcome is consistent:\n- {outcome}"
      :several(outcomes, choice) => "Several outcomes are consistent:{bulleted(outcomes)}\n{choice}"
    }
  }
}

pub Choice is Shown {
  fn text(self) -> Text {
    match self {
      :preferred(outcome) => "Preferred: {outcome}"
      :tied(outcomes) => "None is chosen, as the preferences leave a tie:{bulleted(outcomes)}"
      :no_preference => "None is chosen, as no preference is declared."
      :no_best => "None is chosen, as each has another that's preferred to it."
    }
  }
}

pub Outcome is Shown {
  fn text(self) -> Text {
    example = "{listed_rows(@rows)}{giving(@values)}"
    if @leeway.is_empty() { return example }
    ranges = @leeway.map((name, range) => range.describe(name))
    "{example}, one of infinitely many with {ranges.join(" and ")}"
  }
}

pub Rejection is Shown {
  fn text(self) -> Text {
    rows = listed_rows(@rows)
    match @reason {
      :breaks(values, broken) => "{rows}{giving(values)}, which breaks {joined(broken)}"
      :conflict(conditions) => "{rows} has no values that meet {joined(conditions)}"
      :unsolvable(names) => "{rows} has no values that fit the formulas for {joined(names)}"
    }
  }
}

pub RowCondition is Shown {
  fn text(self) -> Text { "{@text} in {@table}: {@row}" }
}

pub Broken is Shown {
  fn text(self) -> Text { "{@condition} ({@left} against {@right})" }
}

// For example, "cart < 100: one outcome, [discount: none]", if `input` is "cart".
pub fn Stretch.describe(self, input: Str) -> Text {
  count = match @count {
    :no_outcome => "no outcome"
    :one => "one outcome, "
    :several => "several outcomes, "
  }

  "{@range.describe(input)}: {count}{joined(@rows.map(listed_rows))}"
}

// For example, "cart < 100: one outcome, [discount: none] gives total = cart".
pub fn Piece.describe(self, input: Str) -> Text {
  kind = match @kind {
    :no_outcome => "no outcome"
    :only(settled) => "one outcome, {settled.describe(input)}"
    :preferred(settled) => "several outcomes, preferred {settled.describe(input)}"
    :tied(tied) => "several outcomes, tied {joined(tied.map(rows => listed_rows(rows.value)))}"
    :no_preference => "several outcomes, with no preference"
    :no_best => "several outcomes, with no best"
  }

  jumps = @jumps.map((name, jump) => "; {name} jumps by {jump}")
  "{@range.describe(input)}: {kind}{jumps.join("")}"
}

fn Settled.describe(self, input: Str) -> Text {
  formulas = Map.of_pairs(@formulas.map((name, formula) => (name, formula.describe(input))))
  "{listed_rows(@rows)}{giving(formulas)}"
}

fn listed_rows(rows: Rows) -> Text { "[{rows.map((table, row) => "{table}: {row}").join(", ")}]" }

fn giving<T: Shown + Owned>(values: Map<Text, T>) -> Text {
  if values.is_empty() { return "" }
  " gives {values.map((name, value) => "{name} = {value}").join(", ")}"
}

fn joined<T: Shown>(items: [T]) -> Text { items.map(item => "{item}").join(" and ") }

fn bulleted<T: Shown>(items: [T]) -> Text { items.map(item => "\n- {item}").join("") }
