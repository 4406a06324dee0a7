import ./route_list
import ./samples { file_of }

// If it missed one, the rank would still be found, but only by reading every name.
test "the binary search finds every rank of a packed CSV" {
  city = route_list.parse("route,from,to,fare,minutes\nT,Élan,b,1,1\nT,C,a,1,1\nT,Zed,a b,1,1").city
  bytes = file_of(city)
  var input = cursor.new(bytes[format.preamble.size..])
  file = Directory.of(input.bytes(input.le32()))
  for rank, name in city.ranks { expect file.search_for(name) == u32(rank) }
}
