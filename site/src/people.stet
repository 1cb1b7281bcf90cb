// Small views of a household that the panels share.
import icons { Icon }
import ./art/houses { House }
import ./rules/household { Hour, Household }
import ./words

pub view HourIcon(hour: Hour) {
  match hour {
    :morning => <Icon name={icons.sunrise}/>
    :noon => <Icon name={icons.sun}/>
    :afternoon => <Icon name={icons.cloud_sun}/>
    :evening => <Icon name={icons.moon}/>
  }
}

// The four hours of the day, in the same order as on the map's name tags.
pub view FreeHours(household: Household) {
  <span class="hours" role="img" aria-label="Free {words.free_hours(household)}">
    for hour in Hour.all {
      <span class.free={household.free.has(hour)} data-hour={hour.name} data-tip={hour.label}>
        <HourIcon hour={hour}/>
      </span>
    }
  </span>
}

// A household's house, name and hours, with a line about it.
pub view Resident(household: Household, note: Str) {
  <svg class="portrait" viewBox="-32 -48 64 64" aria-hidden="true">
    <House name={household.name}/>
  </svg>
  <strong>{household.name}</strong>
  <FreeHours household={household}/>
  <small>{note}</small>
}
