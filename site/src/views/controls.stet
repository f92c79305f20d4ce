import icons { Icon }
import widgets/toasts

pub view IconButton(label: Str, icon: icons.Drawing, ...button) {
  <button type="button" class="ghost icon small" aria-label={label} data-tip={label} ...>
    <Icon name={icon}/>
  </button>
}

// A field of something that's already saved. It goes back to `text` unless `on.enter` changes that.
pub view Field(label: Str, of: Str, text: Text, on.enter: Text, ...input) {
  <label>
    {label}
    <input
      aria-label="{label} of {of}"
      autocomplete="off"
      value={text}
      on.change={on.enter(value)}
      ...
    />
  </label>
}

// Tells the editor why something that she asked for wasn't done.
pub fn refuse(reason: Str) { toasts.show(reason, kind: :warning, duration: 7s) }
