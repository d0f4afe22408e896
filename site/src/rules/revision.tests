import ./handover { first_desk }
import ./test_lists { list_of }
import ./sample_night { sample_list }

fn numbers(units: [Unit]) -> List<Text> { units.map(unit => unit.number) }

test "a revision's new, dropped and newly chilled numbers are told apart" {
  text = "{sample_list}"
    .replace("AKE1033", "AKE9999")
    .replace("Coffee", "chilled")
    .replace("Woollens", "chilled")
  list = list_of(text)
  expect numbers(only_on(list, sample_list)) == ["AKE9999"]
  expect numbers(only_on(sample_list, list)) == ["AKE1033"]

  // The woollens have no lane to lose.
  var work = first_desk()
  work.clear()
  expect taken_out(work, :first, list).is_empty()
  expect numbers(taken_out(work, :second, list)) == ["AKE1014"]
}
