// Fields that several parts of the page share.
import notices { Notices }

// What a field's type allows. Stet doesn't show a `where`'s own message for these fields.
pub table Allowed | advice: Str {
  hours           | "Hours go from 0 to 999, in tenths."
  megabytes       | "Enter a whole number from 1 to 9,999."
  days            | "Enter a whole number from 0 to 365."
  stretch         | "Enter a whole number from 1 to 90."
  hold            | "Enter a whole number from 0 to 90."
  targets         | "Enter a whole number from 1 to 20."
  percent         | "Enter a whole number from 1 to 100."
  budget_or_bound | "Enter a whole number from 1 to 99,999."
}

// The fields that have been typed in, by their labels. A notice names its field in no other way.
var typed_in = Map<Text, Allowed>()

// A number with its unit. Its `on.change` is sent only for text that reads as the type of `value`.
pub view NumberField(label: Str, unit: Str, allowed: Allowed, ...input) {
  full_label = "{label}, in {unit}"

  <span class="input number-field" on.input={@typed_in[full_label] = allowed}>
    <input inputmode="decimal" aria-label={full_label} .../>
    <span class="muted">{unit}</span>
  </span>
}

// Says what a NumberField allows, in place of "This isn't valid." Stet still shows any other
// notice.
pub view FieldNotices() {
  <Notices class="field-notices">
    view show(notice) {
      if advised(notice) is some(text) { <span>{text}</span> <notices.Buttons notice={notice}/> }
    }
  </Notices>
}

fn advised(notice: notices.Notice) -> Text? {
  for label, allowed in @typed_in {
    if notice.kind == :invalid and notice.text.starts_with("{label}:") {
      return "{label}: {allowed.advice}"
    }
  }

  none
}
