// Searches for verses that share a position.
import /src/main { with_server }
import ./helpers/cataloger { add_entries, lose_pages, put_map, put_volume, set_available }
import ./helpers/teacher { answer_to }

with main

// Two editions put 20:13-16 at one position, and volumes `a` and `b` each have half of it.
fn add_divided_exodus() {
  add_entries("works/exodus editions/english editions/other editions/hebrew")
  for edition in ["english", "other"] {
    expect put_map(edition, "exodus", "20:1-12=1-12 20:13-16=13 20:17-26=14-23").status() == 204
  }

  expect put_map("hebrew", "exodus", "20:1-23=1-23").status() == 204
  expect put_volume("a", "english", "original/20:1-14/1-2").status() == 204
  expect put_volume("b", "english", "original/20:15-26/3-4").status() == 204
}

test "a volume of the cited edition covers its verses, whatever shares their position" {
  with_server(() => {
    add_divided_exodus()
    one = answer_to("english", "20:13")
    expect one.references == ["a original/20:13/1-2"]
    expect one.is_complete and one.covered == ["original 20:13 a"]

    all = answer_to("english", "20:13-16")
    expect all.references == ["a original/20:13-14/1-2", "b original/20:15-16/3-4"]
    expect all.is_complete and all.covered == ["original 20:13-14 a", "original 20:15-16 b"]
  })
}

test "volumes of one edition supply a position between them" {
  with_server(() => {
    add_divided_exodus()
    found = answer_to("hebrew", "20:13")
    expect found.references == ["a original/20:13-14/1-2", "b original/20:15-16/3-4"]
    expect found.is_complete and found.covered == ["original 20:13 a+b"]
  })
}

test "a share whose other half is lent or damaged is of use only in the cited edition" {
  reason = each("unavailable", "missing_pages")
  with_server(() => {
    add_divided_exodus()
    _ = if reason == "unavailable" { set_available("b", false) } else { lose_pages("b", "3") }
    cited = answer_to("english", "20:13-16")
    expect cited.references == ["a original/20:13-14/1-2"]
    expect cited.covered == ["original 20:13-14 a"]
    expect cited.missing == ["original 20:15-16 {reason}"]

    other = answer_to("hebrew", "20:13")
    expect other.references.is_empty() and other.covered.is_empty()
    expect other.missing == ["original 20:13 {reason}"]

    longer = answer_to("hebrew", "20:12-13")
    expect longer.references == ["a original/20:12/1-2"]
    expect longer.covered == ["original 20:12 a"]
    expect longer.missing == ["original 20:13 {reason}"]
  })
}

test "volumes of different editions never share a position" {
  with_server(() => {
    add_divided_exodus()
    _ = put_volume("b", "other", "original/20:15-26/3-4")
    other = answer_to("hebrew", "20:13")
    expect other.references.is_empty() and other.covered.is_empty()
    expect other.missing == ["original 20:13 not_held"]

    cited = answer_to("english", "20:13-16")
    expect cited.references == ["a original/20:13-14/1-2"]
    expect cited.covered == ["original 20:13-14 a"]
    expect cited.missing == ["original 20:15-16 not_held"]
  })
}

test "a volume that has all of a position is preferred to those that share it" {
  with_server(() => {
    add_divided_exodus()
    _ = put_volume("c", "hebrew", "original/20:1-23/5-6")
    whole = answer_to("hebrew", "20:13")
    expect whole.references == ["c original/20:13/5-6"]
    expect whole.is_complete and whole.covered == ["original 20:13 c"]

    _ = set_available("b", false)
    divided = answer_to("english", "20:13-16")
    expect divided.references == ["c original/20:13/5-6"]
    expect divided.is_complete and divided.covered == ["original 20:13-16 c"]
  })
}
