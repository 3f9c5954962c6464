// Warehouses, where they deliver, and what they have.

// The name of an item or a warehouse.
pub type Code = Text where is_code(it), "must be 1 to 40 letters, digits, - or _"

fn is_code(text: Str) -> Bool {
  1 <= text.size <= 40 and text.bytes.all(b => b.is_letter() or b.is_digit() or b is '-' | '_')
}

// The start of a postcode. An empty one covers every postcode.
pub type Area = Text where is_area(it), "must be up to 12 capital letters or digits"

fn is_area(text: Str) -> Bool {
  text.size <= 12 and text.bytes.all(b => b is 'A'..='Z' | '0'..='9')
}

pub data Warehouse { id: Code, delivers_to: List<Area> }

pub fn Warehouse.reaches(self, postcode: Str) -> Bool {
  claim result == any area in @delivers_to {
    area.size <= postcode.size and postcode.bytes[..area.size] == area.bytes
  }

  @delivers_to.any(area => postcode.starts_with(area))
}

// A warehouse's areas in a set, for when there are many postcodes to test.
pub data Coverage { warehouse: Text, areas: Set<List<u8>> }

pub fn Warehouse.coverage(self) -> Coverage {
  claim result.is_of(self)

  Coverage { warehouse: @id, areas: Set.of(@delivers_to.map(area => copy area.bytes)) }
}

pub spec fn Coverage.is_of(self, warehouse: Warehouse) -> Bool {
  @warehouse == warehouse.id
    and every postcode: Text { @covers(postcode) == warehouse.reaches(postcode) }
}

pub fn Coverage.covers(self, postcode: Str) -> Bool {
  claim result == any size in 0..=postcode.size { @areas.has(postcode.bytes[..size]) }

  for size in 0..postcode.size + 1 {
    if @areas.has(postcode.bytes[..size]) { return true }
  }

  false
}

pub type Units = Int where 0 <= it <= 1_000_000

pub type StockKey = (Text, Text, Text)  // a sale, a warehouse and an item

// One warehouse's stock of one item.
pub data Stock {
  units: Units,
  held: Units = 0,  // under an open offer
  sold: Units = 0,
  searched: Int = 0,  // No household up to this position is still eligible for it.
} where held + sold <= units

pub fn Stock.free(self) -> Units { @units - @held - @sold }
