// Fields that several parts of the page share.

// A number with its unit. Its `on.change` is sent only for text that reads as the type of `value`.
pub view NumberField(label: Str, unit: Str, ...input) {
  <span class="input number-field">
    <input inputmode="decimal" aria-label="{label}, in {unit}" .../>
    <span class="muted">{unit}</span>
  </span>
}
