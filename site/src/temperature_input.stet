import editing { Draft }
import ../../share/temperature { Scale, Temperature }

// The scale sits beside the number, so that a saved temperature is edited just as it was typed.
pub view TemperatureInput(edit value: Draft<Temperature>, name: Str) {
  <span class="input">
    <input aria-label={name} inputmode="numeric" value={edit @value.degrees} required/>
    <select aria-label="{name}, scale" value={edit @value.scale}>
      for scale in Scale.all { <option value={scale.name}>{scale.symbol}</option> }
    </select>
  </span>
}
