// Rules as their author supplies them, before they've been checked.

pub data Definition {
  // The numbers that a caller gives, which no row can change.
  inputs: List<Text> = [],
  quantities: List<Quantity> = [],
  tables: List<Table> = [],
  // Each preference only breaks the ties that the ones before it leave.
  preferences: List<Preference> = [],
}

// A quantity ends up as its `start` formula plus the chosen rows' adjustments. In every formula and
// condition, a quantity's name stands for that final value.
pub data Quantity { name: Text, start: Text = "0" }

// An outcome has exactly one row from each table.
pub data Table { name: Text, rows: List<Row> }

// For example, conditions "1 < weight <= 2 and cart >= 50", and adjustments "total -= 5, weight +=
// 1".
pub data Row { name: Text, conditions: Text = "", adjustments: Text = "" }

// `lowest` and `highest` name a quantity. `earliest` names a table, and likes the rows at its top.
pub type Preference = lowest(Text) | highest(Text) | earliest(Text)

pub data InvalidRules { place: Text, problem: Text }

pub InvalidRules is Shown {
  fn text(self) -> Text { "{@place}: {@problem}" }
}
