// A field for each model's count, on a sheet or an amendment.
import editing { Draft }
import ../../src/counts { Count }

pub view CountFields(edit counts: Draft<List<Count>>, model_names: Map<Text, Text>) {
  <div class="stack counts">
    for i, count in @counts {
      <div>
        <label class="count">
          <span>{model_names.get(count.model_id.text()) else ""}</span>
          <input inputmode="numeric" autocomplete="off" value={edit @counts[i].units}/>
        </label>
      </div>
    }
  </div>
}
