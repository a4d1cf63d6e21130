// Applicants, and groups of them. A table's declarations, a row's conditions and a gap are all
// groups.
import ./numbers { Numbers }

pub data Applicant { year: Int, age: Int, requests: Set<Text> }

// This is the order in which examples are preferred.
pub spec fn Applicant.is_as_simple_as(self, other: Applicant) -> Bool {
  (@year, @age, @requests.size) <= (other.year, other.age, other.requests.size)
}

// A member asks for everything in `required`, and for nothing outside `allowed`. So a request that
// has to be absent is one that's left out of `allowed`.
pub data Group { years: Numbers, ages: Numbers, required: Set<Text>, allowed: Set<Text> }

// This defines what it means for a row to match, and the other claims are stated in its terms.
// The claims in table_file.stet tie it to the text of a row.
pub fn Group.has(self, applicant: Applicant) -> Bool {
  @years.has(applicant.year)
    and @ages.has(applicant.age)
    and applicant.requests.has_all(@required)
    and @allowed.has_all(applicant.requests)
}

// Makes up the simplest member, or returns none if the group is empty.
pub fn Group.example(self) -> Applicant? {
  claim match result {
    some(applicant) => @has(applicant)
    none => every applicant: Applicant { not @has(applicant) }
  }

  // No member has a lower year or age, or does without one of its requests.
  claim if result is some(simplest) {
    every other: Applicant {
      if @has(other) {
        simplest.year <= other.year
          and simplest.age <= other.age
          and other.requests.has_all(simplest.requests)
      }
    }
  }

  if not @allowed.has_all(@required) { return none }
  Applicant { year: try @years.lowest(), age: try @ages.lowest(), requests: @required }
}

pub fn Group.intersection(self, other: Group) -> Group {
  claim every applicant: Applicant {
    result.has(applicant) == (@has(applicant) and other.has(applicant))
  }

  Group {
    years: @years.intersection(other.years),
    ages: @ages.intersection(other.ages),
    required: @required.union(other.required),
    allowed: @allowed.intersection(other.allowed),
  }
}

// This allocates nothing, since it's asked of every pair of rows. It's exact unless one of the
// groups is empty.
pub fn Group.may_overlap(self, other: Group) -> Bool {
  claim result or every applicant: Applicant { not (@has(applicant) and other.has(applicant)) }

  @years.overlaps(other.years)
    and @ages.overlaps(other.ages)
    and other.allowed.has_all(@required)
    and @allowed.has_all(other.required)
}

pub fn Group.includes(self, other: Group) -> Bool {
  claim if result {
    every applicant: Applicant {
      if other.has(applicant) { @has(applicant) }
    }
  }

  @years.includes(other.years)
    and @ages.includes(other.ages)
    and other.required.has_all(@required)
    and @allowed.has_all(other.allowed)
}
