// A labeled number, with its unit. `problem` takes the place of the hint.
pub view NumberField(
  label: Str,
  unit: Str,
  edit typed: Text,
  problem: Str?,
  hint: Str = "",
  ...input,
) {
  <label>
    {label}
    <span class="input">
      <input
        aria-label={label}
        inputmode="decimal"
        aria-invalid={problem is not none}
        value={edit @typed}
        ...
      />
      <span class="muted">{unit}</span>
    </span>
    if problem is some(words) {
      <small class="danger" role="alert">{words}</small>
    } else if not hint.is_empty() {
      <small>{hint}</small>
    }
  </label>
}
