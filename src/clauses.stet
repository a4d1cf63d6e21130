// What a report says about a group of applicants, before it's put into words.
import ./groups { Applicant, Group }
import ./numbers { Numbers }

pub type Clause =
  | any_year
  | year_in(Numbers)
  | any_age
  | age_in(Numbers)
  | any_requests
  | asks_for_all(List<Text>)
  | asks_for_none(List<Text>)

pub spec fn Clause.is_true_of(self, applicant: Applicant) -> Bool {
  match self {
    :any_year | :any_age | :any_requests => true
    :year_in(years) => years.has(applicant.year)
    :age_in(ages) => ages.has(applicant.age)
    :asks_for_all(names) => every name in names { applicant.requests.has(name) }
    :asks_for_none(names) => every name in names { not applicant.requests.has(name) }
  }
}

pub fn of(group: Group, everyone: Group) -> List<Clause> {
  proved require everyone.allowed.has_all(group.required)

  // A valid applicant fits the description exactly if they're in the group.
  claim every applicant: Applicant {
    if everyone.has(applicant) {
      group.has(applicant) == every clause in result { clause.is_true_of(applicant) }
    }
  }

  var clauses: List<Clause> = [
    if group.years == everyone.years { :any_year } else { :year_in(group.years) },
    if group.ages == everyone.ages { :any_age } else { :age_in(group.ages) },
  ]
  required = in_declared_order(group.required, everyone)
  absent = in_declared_order(everyone.allowed.difference(group.allowed), everyone)
  if not required.is_empty() { clauses.push(:asks_for_all(required)) }
  if not absent.is_empty() { clauses.push(:asks_for_none(absent)) }
  if required.is_empty() and absent.is_empty() { clauses.push(:any_requests) }
  clauses
}

pub fn in_declared_order(requests: Set<Text>, everyone: Group) -> List<Text> {
  claim every name: Text {
    result.has(name) == (requests.has(name) and everyone.allowed.has(name))
  }

  everyone.allowed.keys().filter(name => requests.has(name))
}
