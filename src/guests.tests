import ./house_file
import ./samples { changed, nights_file, nights_house, small_house }

test "sleeping areas that overlap count each patch once" {
  var small = small_house()
  small.sleeping.areas.push(Area { across: (1.0, 3.0), along: (1.0, 2.0) })
  expect sleeping_patches(small) == [4, 5, 6, 8, 9, 12, 13, 16, 17]
}

test "a night's guests are on its areas' patches, once each, with its own promise or the usual" {
  given = nights_house()
  left: List<Size> = [5, 6, 10, 11, 15, 16, 20, 21, 25, 26]
  expect Guests(given, given.nights[1]) == Guests { patches: left, target: 40, keep_percent: 90 }
  expect Guests(given, given.nights[2])
    == Guests { patches: sleeping_patches(given), target: 22, keep_percent: 90 }
  expect Guests(given, given.nights[3])
    == Guests { patches: left[6..], target: 40, keep_percent: 80 }
}

test "a night keeps on the mounts that it names, in any order" {
  (names, mounts) =
    each(("", ""), (`"middle", "left back"`, "1 4"), (`"left back", "middle"`, "1 4"))

  given = house_file.parse(
    changed(nights_file(), `"count": 7`, `"count": 7, "always_on": [` + names + "]")
  )
  expect Guests(given, given.nights[0]).always_on.map(m => "{m}").join(" ") == mounts
  expect Guests(given, given.nights[1]).always_on.is_empty()
}
