// The form in which album pages, dried pieces and finished lace keep their networks.
import json { Json }
import ./mesh { link_count }

// A network of veins or strands, without the many links that have none.
pub type Print { links: List<u16>, widths: List<u16> }
  where links.size == widths.size and links.all(link => link < link_count)

pub Print is Json

pub fn Print.new(all_widths: [u16]) -> Print {
  require all_widths.size == link_count
  claim result.all_widths() == all_widths

  var links = List<u16>(), widths = List<u16>()
  for link, width in all_widths {
    invariant links.size == widths.size
    invariant every index, kept in links { kept < link and widths[index] == all_widths[kept] }
    invariant every earlier in 0..link { all_widths[earlier] == 0 or links.has(u16(earlier)) }

    if width == 0 { continue }
    links.push(u16(link))
    widths.push(width)
  }

  Print { links, widths }
}

pub fn Print.all_widths(self) -> List<u16> {
  claim result.size == link_count
  claim every link in 0..link_count { result[link] == 0 or @links.has(u16(link)) }
  claim every link in @links {
    any index, other in @links { other == link and result[link] == @widths[index] }
  }

  var all = List.filled(link_count, u16(0))
  for index, link in @links { all[link] = @widths[index] }
  all
}
