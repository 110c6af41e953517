// The choice of sky, which recolors the scenery.
import storage
import ./light { Sky }

live saved = storage.slot("sky", Sky.morning)
pub live chosen = @saved.value

pub view SkyPicker() {
  <fieldset class="skies">
    <legend>"Sky"</legend>
    for sky in Sky.all {
      <label class="choice">
        <input type="radio" name="sky" checked={sky == @chosen} on.change={@saved.set(sky)}/>
        {sky.label}
      </label>
    }
  </fieldset>
}
