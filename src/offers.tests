test "no patch is made from a release that doesn't read back as it was published" {
  upload = Upload { image: copy "abc".bytes, map: copy "base 0".bytes }
  release = Release {
    image: files.describe(:image, "abc"),
    map: files.describe(:map, "base 0"),
    fields: files.describe(:fields, [0]),
  }

  expect upload.build(release).image.bytes == "abc"

  changed = each(
    Upload { ..upload, image: copy "abd".bytes },
    Upload { ..upload, map: copy "base 0\nrel8 1".bytes },
  )
  expect changed.build(release) fails error.Error
}
