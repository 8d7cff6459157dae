// Otterwick's streets. The river runs between columns d and e, and only three of them cross it.
import ./corners { Corner }

pub type StreetKind = main | side | path

pub data Street { name: Text, kind: StreetKind, corners: List<Corner> }

// A piece of a street, between two neighboring corners.
pub data Stretch { from: Corner, to: Corner }

pub const streets: List<Street> = [
  street("High Street", :main, [:a3, :b3, :c3, :d3, :e3, :f3, :g3, :h3]),
  street("Chapel Road", :main, [:b1, :b2, :b3, :b4, :b5, :b6]),
  street("Station Road", :main, [:e3, :f2, :g1]),
  street("North Road", :side, [:a1, :b1, :c1, :d1, :e1, :f1, :g1, :h1]),
  street("Rook Lane", :side, [:a2, :b2, :c2, :d2]),
  street("Mill Lane", :side, [:e2, :f2, :g2, :h2]),
  street("Baker's Row", :side, [:a4, :b4, :c4, :d4]),
  street("Park Road", :side, [:e4, :f4, :g4, :h4]),
  street("Ferry Street", :side, [:a5, :b5, :c5, :d5, :e5, :f5]),
  street("Orchard Way", :side, [:a6, :b6, :c6, :d6]),
  street("Salt Lane", :side, [:e6, :f6, :h6]),
  street("Hill Road", :side, [:a1, :a2, :a3, :a4, :a5, :a6]),
  street("School Lane", :side, [:c2, :c3, :c4]),
  street("Pear Walk", :side, [:c5, :c6]),
  street("Tanner's Cut", :side, [:b5, :c4, :d3]),
  street("West Quay", :side, [:d1, :d2, :d3, :d4, :d5, :d6]),
  street("East Quay", :side, [:e1, :e2, :e3, :e4, :e5, :e6]),
  street("Guild Street", :side, [:f1, :f2, :f3, :f4, :f5, :f6]),
  street("Loom Street", :side, [:g1, :g2, :g3, :g4]),
  street("Beacon Road", :side, [:h1, :h2, :h3, :h4, :h5, :h6]),
  street("Green Path", :path, [:b2, :c1]),
  street("Lime Walk", :path, [:f5, :g5, :h5]),
  street("Pond Path", :path, [:g4, :g5, :h6]),
]

pub const stretches: List<Stretch> = streets.flat_map(street => street.stretches())

fn street(name: Str, kind: StreetKind, corners: [Corner]) -> Street {
  Street { name, kind, corners }
}

pub fn Street.stretches(self) -> List<Stretch> {
  List.filled_by(@corners.size - 1, i => Stretch { from: @corners[i], to: @corners[i + 1] })
}

// A corner goes by the first two streets that meet there.
pub fn address(corner: Corner) -> Text {
  names = streets.filter(street => street.corners.has(corner)).map(street => street.name)
  names[..2].join(" & ")
}

expect address(:b5) == "Chapel Road & Ferry Street"

test "no two corners have the same address" {
  expect Set.of(Corner.all.map(address)).size == Corner.all.size
}
