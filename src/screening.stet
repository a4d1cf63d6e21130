// Decides who in the file of applicants can be classified, and gives the reason for anyone else.
import ./applicant_file { Entry }
import ./decisions { Checked, Decision }
import ./groups { Applicant, Group }
import ./mistakes { Mistake, undeclared_name, undeclared_number }
import ./tables { Table }

// Being valid only means having values that the table declares. The entry also has to be readable,
// with no request that has spilled out of its requests cell.
pub spec fn can_be_classified(entry: Entry, table: Table) -> Bool {
  entry.details is :readable(applicant)
    and table.is_valid(applicant)
    and if entry.after_requests is some(cell) and table.everyone.allowed.has(cell) {
      applicant.requests.has(cell)
    }
}

// Fails with the first reason not to classify the entry. A spilled request comes last.
pub fn decide(checked: Checked, entry: Entry) -> Decision {
  claim succeeds == can_be_classified(entry, checked.table)
  claim if succeeds {
    entry.details is :readable(applicant) and identical(checked.classify(applicant), some(result))
  }

  match entry.details {
    :unreadable(mistake) => fail mistake
    :readable(applicant) => {
      everyone = checked.table.everyone
      decision = checked.classify(applicant) else fail why_invalid(applicant, everyone)
      if entry.after_requests is some(cell) and is_spilled_request(cell, applicant, everyone) {
        fail Mistake { message: "the request \"{cell}\" is outside the requests column" }
      }

      decision
    }
  }
}

// An unquoted separator between two requests pushes the second into the next cell. To classify the
// applicant without it could give them the wrong outcome.
fn is_spilled_request(next_cell: Text, applicant: Applicant, everyone: Group) -> Bool {
  everyone.allowed.has(next_cell) and not applicant.requests.has(next_cell)
}

fn why_invalid(applicant: Applicant, everyone: Group) -> Mistake {
  if not everyone.years.has(applicant.year) {
    return undeclared_number("year", applicant.year, everyone.years)
  }

  if not everyone.ages.has(applicant.age) {
    return undeclared_number("age", applicant.age, everyone.ages)
  }

  request = applicant.requests.keys().first_where(name => not everyone.allowed.has(name))
    else panic("an invalid applicant has an undeclared value")
  undeclared_name("request", request, everyone.allowed)
}
