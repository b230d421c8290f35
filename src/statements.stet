// Suppliers' origin statements, and what they say of a part on a date.
import csv
import time { Date }
import ./input { Country, Label, refusal }

// What one statement says of one part. A statement for several parts has one of these for each.
pub data Statement {
  id: Label,
  supplier: Label,
  part: Label,
  country: Country,
  from: Date,
  to: Date,
} where from <= to, "`from` is after `to`"

pub Statement is csv.Csv { id as "statement" }

pub fn parse(file: Str, text: Str) -> List<Statement> { input.rows<Statement>(file, text) }

// Both `foreign` and `unstated` count as foreign, but only the second is worth chasing.
pub type Origin = regional | foreign | unstated

// For each item of a bill, whether its origin is regional. One that's made has no origin.
pub fn which_are_regional(origins: [Origin?]) -> List<Bool> {
  origins.map(origin => origin == :regional)
}

// A supplier, and the name of one of its parts.
type SuppliedPart = (Text, Text)

pub type Register {
  by_part: Map<SuppliedPart, Map<Text, Statement>> = Map(),
  supplier_by_id: Map<Text, Text> = Map(),
  withdrawn: Set<Text> = Set(),
  last_days: Map<Text, Date> = Map(),
}
  // Each statement is filed under its own supplier, part and id, and so just once.
  claim every supplied, filed in @by_part {
    every id, each in filed {
      each.id == id and each.supplier == supplied.0 and each.part == supplied.1
    }
  }

  claim every _, filed in @by_part {
    every id, each in filed { @supplier_by_id.get(id) == each.supplier }
  }

  claim every id, _ in @supplier_by_id {
    any each: Statement { each.id == id and is_among(@by_part, each) }
  }

spec fn is_among(by_part: Map<SuppliedPart, Map<Text, Statement>>, statement: Statement) -> Bool {
  by_part.get((statement.supplier, statement.part)) is some(filed)
    and filed.get(statement.id) == statement
}

pub fn Register.new() -> Register {
  claim every statement: Statement { not result.holds(statement) }
  claim every id: Text { not result.is_withdrawn(id) and result.last_day(id) is none }

  Register {}
}

// Whether the statement is on file, with the dates that it was loaded with. It may have been
// withdrawn or ended since.
pub spec fn Register.holds(self, statement: Statement) -> Bool { is_among(@by_part, statement) }

pub fn Register.has(self, id: Str) -> Bool { @supplier_by_id.has(id) }

pub fn Register.is_withdrawn(self, id: Str) -> Bool { @withdrawn.has(id) }

// What the statement said of each of its parts when it was loaded.
pub fn Register.rows_of(self, id: Str) -> List<Statement> {
  claim every each: Statement { result.has(each) == (@holds(each) and each.id == id) }

  @by_part.filter_map((_, filed) => filed.get(id))
}

// The day on which the statement was last said to end, if it's been ended.
pub fn Register.last_day(self, id: Str) -> Date? { @last_days.get(id) }

spec fn is_at_odds(a: Statement, b: Statement) -> Bool {
  a.id == b.id and (a.supplier != b.supplier or a.part == b.part and a != b)
}

// Returns false if it was already on file. What's on file never changes, so that the same export
// can be loaded month after month.
pub fn Register.add(edit self, statement: Statement) -> Bool {
  // It's filed, and nothing else comes or goes.
  claim if succeeds {
    every each: Statement {
      @holds(each) == ((old self).holds(each) or each == statement)
    }
  }

  claim if succeeds { result == not (old self).holds(statement) }
  claim if fails or (old self).holds(statement) { identical(self, old self) }

  // It's refused just when its id already means something else.
  claim fails == any each: Statement { (old self).holds(each) and is_at_odds(each, statement) }

  // Loading a withdrawn or ended statement again doesn't bring it back.
  claim every id: Text { @is_withdrawn(id) == (old self).is_withdrawn(id) }
  claim every id: Text { @last_day(id) == (old self).last_day(id) }

  if @supplier_by_id.get(statement.id) is some(supplier) and supplier != statement.supplier {
    fail refusal("statement {statement.id} is from both {supplier} and {statement.supplier}")
  }

  supplied: SuppliedPart = (statement.supplier, statement.part)
  if @by_part.get(supplied) is some(filed) and filed.get(statement.id) is some(on_file) {
    if on_file == statement { return false }
    fail refusal(
      "statement {statement.id} says two things of {statement.part}; give the new one its own id"
    )
  }

  @supplier_by_id[statement.id] = statement.supplier
  @by_part.get_or_insert(supplied, Map())[statement.id] = statement
  true
}

pub fn Register.withdraw(edit self, id: Str) {
  claim every each: Text {
    @is_withdrawn(each) == ((old self).is_withdrawn(each) or each == id)
  }

  claim every each: Statement { @holds(each) == (old self).holds(each) }
  claim every each: Text { @last_day(each) == (old self).last_day(each) }

  @withdrawn.add(id)
}

// The statement's rows are left as they were loaded, so that they can be loaded again, and so that
// a later day gives back what an earlier one took.
pub fn Register.end(edit self, id: Str, last_day: Date) {
  claim every each: Text {
    @last_day(each) == if each == id { some(last_day) } else { (old self).last_day(each) }
  }

  claim every each: Statement { @holds(each) == (old self).holds(each) }
  claim every each: Text { @is_withdrawn(each) == (old self).is_withdrawn(each) }

  // No part's origin changes on a day up to the last, unless an earlier end had taken that day.
  claim every supplier: Text, part: Text, region: List<Country>, date: Date {
    if date <= last_day and date <= ((old self).last_day(id) else date) {
      @is_regional(supplier, part, region, date)
        == (old self).is_regional(supplier, part, region, date)
    }
  }

  @last_days[id] = last_day
}

pub spec fn Register.covers(
  self,
  statement: Statement,
  supplier: Str,
  part: Str,
  date: Date,
) -> Bool {
  @holds(statement)
    and statement.supplier == supplier
    and statement.part == part
    and not @is_withdrawn(statement.id)
    and statement.from <= date <= statement.to
    and not (@last_day(statement.id) is some(last) and last < date)
}

// Some statement on file covers the part on this date, and none that does is from outside.
pub spec fn Register.is_regional(
  self,
  supplier: Str,
  part: Str,
  region: [Country],
  date: Date,
) -> Bool {
  (any each: Statement { @covers(each, supplier, part, date) }) and every each: Statement {
    if @covers(each, supplier, part, date) { region.has(each.country) }
  }
}

// The origin of a supplier's part on each of these dates.
pub fn Register.origins(
  self,
  supplier: Str,
  part: Str,
  region: [Country],
  dates: [Date],
) -> List<Origin> {
  claim result.size == dates.size
  claim every at, date in dates {
    (result[at] == :regional) == @is_regional(supplier, part, region, date)
  }

  claim every at, date in dates {
    (result[at] == :unstated) == not any each: Statement { @covers(each, supplier, part, date) }
  }

  standing = @standing(supplier, part)

  // Those that stand name the same countries on each day as those that cover it.
  prove every date: Date, loaded: Statement {
    if @covers(loaded, supplier, part, date) {
      @as_it_stands(loaded) is some(left)
        and standing.has(left)
        and left.is_in_force(date)
        and left.country == loaded.country
    }
  }

  prove every each in standing {
    any loaded: Statement {
      loaded.country == each.country and every date: Date {
        if each.is_in_force(date) { @covers(loaded, supplier, part, date) }
      }
    }
  }

  dates.map(date => cover(standing, region, date).origin())
}

// The supplier's statements about the part that still cover some day, each with just those days.
pub fn Register.standing(self, supplier: Str, part: Str) -> List<Statement> {
  claim every each: Statement {
    result.has(each) == any loaded: Statement {
      @holds(loaded)
        and loaded.supplier == supplier
        and loaded.part == part
        and @as_it_stands(loaded) == each
    }
  }

  // An ended statement covers no day after its last.
  claim every each in result {
    if @last_day(each.id) is some(last) { each.to <= last }
  }

  filed = @by_part.get((supplier, part)) else return []
  filed.filter_map((_, each) => @as_it_stands(each))
}

// What's left of a statement after any withdrawal or end. An end never lengthens it, since its
// supplier has said nothing of the days after `to`.
pub fn Register.as_it_stands(self, statement: Statement) -> Statement? {
  // Whatever day it's been given, it never vouches for more than its supplier did.
  claim if result is some(left) {
    left.to <= statement.to and left == Statement { ..statement, to: left.to }
  }

  if @withdrawn.has(statement.id) { return none }
  last_day = @last_days.get(statement.id) else return statement
  if last_day < statement.from { return none }
  Statement { ..statement, to: min(statement.to, last_day) }
}

pub fn Statement.is_in_force(self, date: Date) -> Bool { @from <= date <= @to }

// How many of a part's statements that are in force on a day name a country inside the region, and
// how many name one outside it.
pub data Cover { in_region: Int = 0, elsewhere: Int = 0 }

// `standing` are all from a part's supplier, and are as they stand.
pub fn cover(standing: [Statement], region: [Country], date: Date) -> Cover {
  claim (result.in_region > 0)
    == any each in standing { each.from <= date <= each.to and region.has(each.country) }
  claim (result.elsewhere > 0) == any each in standing {
    each.from <= date <= each.to and not region.has(each.country)
  }

  Cover {
    in_region: standing.count(each => each.is_in_force(date) and region.has(each.country)),
    elsewhere: standing.count(each => each.is_in_force(date) and not region.has(each.country)),
  }
}

pub fn Cover.without(self, is_in_region: Bool) -> Cover {
  if is_in_region {
    Cover { ..self, in_region: @in_region - 1 }
  } else {
    Cover { ..self, elsewhere: @elsewhere - 1 }
  }
}

pub fn Cover.origin(self) -> Origin {
  if @elsewhere > 0 { :foreign } else if @in_region > 0 { :regional } else { :unstated }
}
