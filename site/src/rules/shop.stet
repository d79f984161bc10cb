// The shop's tables: what it keeps in stock, and the limits that it works to.
import json { Json }
import ./units { Allowance, Mm, Span, Thickness }

// These dimensions come with the bolt, so a shop can't change them.
pub table BoltSize | label: Str | diameter: Mm | head_height: Mm | across_flats: Mm
    | washer_diameter: Mm {
  m12 | "M12" | 12 | 7.5  | 18 | 24
  m16 | "M16" | 16 | 10   | 24 | 30
  m20 | "M20" | 20 | 12.5 | 30 | 37
  m24 | "M24" | 24 | 15   | 36 | 44
  m27 | "M27" | 27 | 17   | 41 | 50
  m30 | "M30" | 30 | 18.7 | 46 | 56
}

pub BoltSize is Json

pub type WasherCount = Int where 0 <= it <= 4
pub type Percent = Int where 0 <= it <= 100

// The tables' entries for one size of bolt.
pub data SizeTable {
  // How much wider a hole is than its bolt.
  clearance: Allowance,
  // The least distances from a hole's centre to a plate's end, to its side and to another bolt.
  end_distance: Span,
  edge_distance: Span,
  spacing: Span,
  // The wrench turns the nut. It needs a cylinder this wide and this long.
  socket_diameter: Span,
  wrench_length: Span,
  // The spanner holds the head.
  spanner_diameter: Span,
  washer: Thickness,
  nut: Thickness,
  // The least thread that has to show past the nut.
  stick_out: Allowance,
  // How far a nut can be run on from the bolt's tip, leaving some thread to spare under it.
  thread: Span,
  stock: List<Span>,
}

pub SizeTable is Json

pub data Shop {
  m12: SizeTable,
  m16: SizeTable,
  m20: SizeTable,
  m24: SizeTable,
  m27: SizeTable,
  m30: SizeTable,
  // How far a hole's centre may be from its bolt's axis.
  tolerance: Allowance,
  // How many washers may be added under a nut that would run out of thread.
  most_packing: WasherCount,
  spare_percent: Percent,
}

pub Shop is Json

pub fn Shop.table_for(self, size: BoltSize) -> edit SizeTable {
  match size {
    :m12 => @m12
    :m16 => @m16
    :m20 => @m20
    :m24 => @m24
    :m27 => @m27
    :m30 => @m30
  }
}

pub fn Shop.hole_diameter(self, size: BoltSize) -> Mm { size.diameter + @table_for(size).clearance }

// However loose the shop's tolerance is, a bolt still has to fit through the hole.
pub fn Shop.most_offset(self, size: BoltSize) -> Mm {
  claim result <= @tolerance
  claim size.diameter + result * 2 <= @hole_diameter(size)

  min(@tolerance, @table_for(size).clearance.div(2, :down))
}

// However slim the shop's socket is, the nut's washers have to get down to the plate.
pub fn Shop.wrench_diameter(self, size: BoltSize) -> Mm {
  max(@table_for(size).socket_diameter, size.washer_diameter)
}

// However close the shop's spacing is, a socket still has to clear the next bolt's washer.
pub fn Shop.least_spacing(self, size: BoltSize, neighbour: BoltSize) -> Mm {
  own = @table_for(size)
  tool = max(@wrench_diameter(size), own.spanner_diameter)
  max(own.spacing, (tool + neighbour.washer_diameter).div(2, :up))
}

// Typical figures for ISO metric structural bolts, for a shop to replace with its own.
pub fn typical_shop() -> Shop {
  Shop {
    m12: SizeTable {
      clearance: 1,
      end_distance: 22,
      edge_distance: 18,
      spacing: 32,
      socket_diameter: 32,
      wrench_length: 110,
      spanner_diameter: 30,
      washer: 2.5,
      nut: 10.8,
      stick_out: 3.5,
      thread: 23,
      stock: [35, 40, 45, 50, 55, 60, 70, 80, 100],
    },
    m16: SizeTable {
      clearance: 2,
      end_distance: 28,
      edge_distance: 22,
      spacing: 40,
      socket_diameter: 42,
      wrench_length: 130,
      spanner_diameter: 38,
      washer: 3,
      nut: 14.8,
      stick_out: 4,
      thread: 30,
      stock: [40, 45, 50, 55, 60, 65, 70, 80, 90, 100, 120],
    },
    m20: SizeTable {
      clearance: 2,
      end_distance: 34,
      edge_distance: 26,
      spacing: 50,
      socket_diameter: 54,
      wrench_length: 160,
      spanner_diameter: 46,
      washer: 3,
      nut: 18,
      stick_out: 5,
      thread: 36,
      stock: [45, 50, 55, 60, 65, 70, 80, 90, 100, 120, 140],
    },
    m24: SizeTable {
      clearance: 2,
      end_distance: 42,
      edge_distance: 30,
      spacing: 60,
      socket_diameter: 62,
      wrench_length: 180,
      spanner_diameter: 56,
      washer: 4,
      nut: 21.5,
      stick_out: 6,
      thread: 42,
      stock: [60, 65, 70, 75, 80, 90, 100, 110, 120, 140, 160],
    },
    m27: SizeTable {
      clearance: 3,
      end_distance: 48,
      edge_distance: 34,
      spacing: 68,
      socket_diameter: 70,
      wrench_length: 210,
      spanner_diameter: 62,
      washer: 4,
      nut: 23.8,
      stick_out: 6,
      thread: 48,
      stock: [70, 80, 90, 100, 110, 120, 140, 160, 180],
    },
    m30: SizeTable {
      clearance: 3,
      end_distance: 52,
      edge_distance: 38,
      spacing: 75,
      socket_diameter: 76,
      wrench_length: 230,
      spanner_diameter: 70,
      washer: 4,
      nut: 25.6,
      stick_out: 7,
      thread: 52,
      stock: [80, 90, 100, 110, 120, 140, 160, 180, 200],
    },
    tolerance: 1,
    most_packing: 2,
    spare_percent: 5,
  }
}

test "a hole's offset is limited by the tolerance and by the hole's clearance" {
  shop = typical_shop()
  expect [BoltSize.m12, :m20, :m30].map(size => shop.most_offset(size)) == [0.5, 1, 1]
  expect Shop { ..shop, tolerance: 9 }.most_offset(:m30) == 1.5
}

test "a small bolt beside a large one needs room for its socket" {
  shop = typical_shop()
  expect shop.least_spacing(:m12, :m12) == 32
  expect shop.least_spacing(:m12, :m30) == 44
}
