// The link to a puzzle: how it's written, and how it's read from the page's address.
import url { Param }
import ./faces { Face }

pub const last_number = 999_999_999

// A puzzle's number is the seed that its veins are laid from.
pub type Number = Int where 0 <= it <= last_number

pub data Link { face: Face, number: Number }

// It's none for a seed that no link could open, as in a save that was changed by hand.
pub fn Link.to(face: Face, seed: Int) -> Link? {
  claim (result is not none) == (0 <= seed <= 999_999_999)
  claim if result is some(link) { link.face == face and link.number == seed }

  Link { face, number: try Number.of(seed) }
}

// An address up to its query or its fragment.
pub fn plain(address: Str) -> Str {
  claim address.starts_with(result) and not result.has('?') and not result.has('#')
  claim result == address or address[result.size] is '?' | '#'

  address.cut('#').0.cut('?').0
}

// Writes the link for a page that's now at `address`.
pub fn Link.text(self, address: Str) -> Text {
  claim result == "{plain(address)}?face={@face.name}&puzzle={@number}"
  claim read(result) == :link(self)

  parts = [Param { name: "face", value: @face.name }, Param { name: "puzzle", value: "{@number}" }]
  "{plain(address)}?{url.build_query(parts)}"
}

pub type Reading = no_link | bad_link | link(Link)

pub fn read(address: Str) -> Reading {
  query = address.cut('#').0.cut('?').1 else ""
  read_parts(url.find_param(query, "face"), url.find_param(query, "puzzle"))
}

fn read_parts(name: Str?, digits: Str?) -> Reading {
  claim (result is :no_link) == (name is none and digits is none)
  claim every link: Link {
    (result == :link(link))
      == (name == link.face.name and digits is some(text) and spells(text, link.number))
  }

  if name is none and digits is none { return :no_link }
  face = Face.from_name(name else "") else return :bad_link
  seed = (digits else "").parse_digits(10) else return :bad_link
  :link(Link.to(face, seed) else return :bad_link)
}

spec fn spells(text: Str, number: Int) -> Bool {
  text.size > 0
    and text.bytes.all(byte => byte.is_digit())
    and value_of_digits(text.bytes, 10) == number
}
