// A month's production, parts lists and prices, as they were loaded.
import csv
import time { Date, YearMonth }
import ./bom { Quantity }
import ./content { Units }
import ./input { Hundredths, Label }

pub type Money = Hundredths where 0 <= it <= 1_000_000_000_000_000

// Vehicles built on one day. A variant has its own parts list, and is averaged with its model.
pub data Production { date: Date, model: Label, variant: Label?, units: Units }
pub data PartUse { parent: Label, part: Label, quantity: Quantity }

// The whole value of one. Only a bought part has a supplier.
pub data Price { part: Label, supplier: Label?, price: Money }

pub Production is csv.Csv
pub PartUse is csv.Csv
pub Price is csv.Csv

pub data Evidence {
  month: YearMonth,
  production: List<Production>,
  parts: List<PartUse>,
  prices: List<Price>,
}

// The name of the parts list that these vehicles were built from.
pub fn Production.vehicle(self) -> Str { @variant else @model }

// Each parent's rows, by its name.
pub fn Evidence.parts_lists(self) -> Map<Text, List<PartUse>> {
  @parts.group_by(row => Text(row.parent))
}
