// A choice of one of the waiting residents, or of nobody.
import ../game
import ../rules/residents { Resident }

pub view ResidentChoice(label: Str, chosen: Resident?, on.choose: Resident?, ...select) {
  <label class="resident-choice">
    <b>{label}</b>
    <select value={chosen?.name else "nobody"} on.change={on.choose(Resident.from_name(value))} ...>
      <option value="nobody">"Nobody"</option>
      for resident in Resident.all if game.kennel.is_waiting(resident) {
        <option value={resident.name}>{resident.title}</option>
      }
    </select>
  </label>
}
