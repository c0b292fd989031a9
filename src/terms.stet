// What an old declaration means, once its names have been resolved.

// A license with its exception is one indivisible item. The logic never looks inside it, so it
// can't separate the two, or mistake the pair for the bare license.
pub data License { id: Text, exception: Text? = none }

pub fn License.label(self) -> Text {
  if @exception is some(exception) { "{@id} WITH {exception}" } else { @id }
}

pub type Terms = license(License) | all(List<Terms>) | either(List<Terms>)

// Whether a user who complies with the `accepted` licenses meets the terms.
pub spec fn satisfies(accepted: [License], terms: Terms) -> Bool {
  match terms {
    :license(license) => accepted.has(license)
    :all(parts) => every part in parts { satisfies(accepted, part) }
    :either(parts) => any part in parts { satisfies(accepted, part) }
  }
}
