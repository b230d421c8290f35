// Suppliers' origin statements, and what they say of a part on a date.
import csv
import time { Date }
import ./input { Country, Label, refusal }

// What one statement says of one part. A statement for several parts has one of these for each.
pub data Statement {
  id: Label,
  supplier: Label,
  part: Label,
  country: Country,
  from: Date,
  to: Date,
} where from <= to, "`from` is after `to`"

pub Statement is csv.Csv { id as "statement" }

pub fn parse(file: Str, text: Str) -> List<Statement> { input.rows<Statement>(file, text) }

// Both `foreign` and `unstated` count as foreign, but only the second is worth chasing.
pub type Origin = regional | foreign | unstated

pub type Register {
  by_part: Map<Text, List<Statement>> = Map(),
  supplier_by_id: Map<Text, Text> = Map(),
  withdrawn: Set<Text> = Set(),
}

pub fn Register.new() -> Register { Register {} }

pub fn Register.has(self, id: Str) -> Bool { @supplier_by_id.has(id) }

pub fn Register.is_withdrawn(self, id: Str) -> Bool { @withdrawn.has(id) }

fn Register.about(self, part: Str) -> [Statement] { @by_part.get(part) else [] }

// Returns false if it was already on file. What's on file never changes, so that the same export
// can be loaded month after month.
pub fn Register.add(edit self, statement: Statement) -> Bool {
  // Loading a withdrawn statement again doesn't bring it back.
  claim @withdrawn == old @withdrawn

  if @supplier_by_id.get(statement.id) is some(supplier) and supplier != statement.supplier {
    fail refusal("statement {statement.id} is from both {supplier} and {statement.supplier}")
  }

  if @about(statement.part).first_where(other => other.id == statement.id) is some(on_file) {
    if on_file == statement { return false }
    fail refusal(
      "statement {statement.id} says two things of {statement.part}; give the new one its own id"
    )
  }

  @supplier_by_id[statement.id] = statement.supplier
  @by_part.get_or_insert(statement.part, []).push(statement)
  true
}

pub fn Register.withdraw(edit self, id: Str) {
  claim @is_withdrawn(id)

  @withdrawn.add(id)
}

spec fn Register.covers(self, statement: Statement, supplier: Str, date: Date) -> Bool {
  statement.supplier == supplier
    and not @withdrawn.has(statement.id)
    and statement.from <= date <= statement.to
}

// The origin of a supplier's part on each of these dates.
pub fn Register.origins(
  self,
  supplier: Str,
  part: Str,
  region: [Country],
  dates: [Date],
) -> List<Origin> {
  claim result.size == dates.size
  claim every at, date in dates {
    (result[at] == :unstated) == not @about(part).any(each => @covers(each, supplier, date))
  }

  claim every at, date in dates {
    (result[at] == :foreign) == @about(part).any(each => {
      @covers(each, supplier, date) and not region.has(each.country)
    })
  }

  standing = @standing(supplier, part)
  dates.map(date => origin(standing, region, date))
}

// The supplier's statements about the part that haven't been withdrawn.
pub fn Register.standing(self, supplier: Str, part: Str) -> List<Statement> {
  @about(part).filter(each => each.supplier == supplier and not @withdrawn.has(each.id))
}

pub fn Statement.is_in_force(self, date: Date) -> Bool { @from <= date <= @to }

// What these statements, all from a part's supplier and none withdrawn, make of it on a date.
pub fn origin(standing: [Statement], region: [Country], date: Date) -> Origin {
  if not standing.any(each => each.is_in_force(date)) { return :unstated }
  if standing.any(each => each.is_in_force(date) and not region.has(each.country)) {
    return :foreign
  }

  :regional
}
