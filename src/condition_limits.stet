// What a newly typed condition may ask for. A saved share isn't checked again, since it met the
// limits of the day on which it was given.
import error
import filters { Filter, Operand }
import ./access { View }
import ./condition_sql
import ./spelling { max_name_chars }

// On a full log, the library's default of 500 comparisons can hold a connection for 15 seconds.
const max_comparisons = 50

// One `like` can cost as much as many other comparisons.
const max_likes = 2

// Fails with 400 at the first limit that the filter breaks.
pub fn check(filter: Filter, view: View) {
  check_likes(filter)
  condition_sql.check_fields_and_size(view, filter, max_comparisons)

  // The first release's ids came from a counter, so their gaps show what a share leaves out. The
  // library can't hide the field, since it's the table's key.
  error.check(view.is_own or leaves_out_id(filter), "only the climber's own conditions can test id")
}

fn check_likes(filter: Filter) {
  subjects = subjects_of_likes(filter)
  error.check(subjects.size <= max_likes, "a condition may use like at most {max_likes} times")

  // Matching a longer text against each name as a pattern can take minutes on a full log.
  error.check(
    not subjects.any(left => left is :value(:text(text)) and text.char_count() > max_name_chars),
    "a text on the left of like may have at most {max_name_chars} characters",
  )
}

// Returns what's on the left of each `like`.
fn subjects_of_likes(filter: Filter) -> List<Operand> {
  match filter {
    :all_of(parts) | :any_of(parts) | :none_of(parts) =>
      parts.flat_map(part => subjects_of_likes(part))
    :exists(_, part) => subjects_of_likes(part)
    :compare(left, :like, _) => [left]
    :compare(_, _, _) | :one_of(_, _) | :is_null(_) => []
  }
}

fn leaves_out_id(filter: Filter) -> Bool {
  filter.paths() is some(paths) and not paths.any(path => path.has("id"))
}
