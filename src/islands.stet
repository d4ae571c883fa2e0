// The Marigold Islands. Each begins with its own letter, which is the key that sends a plane there.

// `east` and `south` are kilometers from the corner of the chart.
pub table Island | title: Str  | east: Int | south: Int | sells_fuel: Bool | is_lit: Bool {
  anselm         | "Anselm"    | 45        | 40         | true             | true
  bellerive      | "Bellerive" | 10        | 10         | false            | false
  conch_cay      | "Conch Cay" | 0         | 70         | false            | false
  diamant        | "Diamant"   | 85        | 0          | false            | false
  esperance      | "Esperance" | 90        | 60         | false            | true
  frigate        | "Frigate"   | 160       | 0          | false            | false
  galleon        | "Galleon"   | 140       | 40         | true             | true
  hermitage      | "Hermitage" | 180       | 80         | false            | false
}

pub fn Island.letter(self) -> Char { Char(@title[0]) }

pub fn Island.kilometers_to(self, other: Island) -> Int {
  claim 0 <= result <= 200
  claim result * result
    <= (@east - other.east).pow(2) + (@south - other.south).pow(2)
    < (result + 1) * (result + 1)

  across = @east - other.east
  down = @south - other.south
  (across * across + down * down).isqrt()
}

expect Island.all.map(island => "{island.letter()}").join("") == "ABCDEFGH"
expect Island.galleon.kilometers_to(:anselm) == 95
expect Island.bellerive.kilometers_to(:anselm) == 46
