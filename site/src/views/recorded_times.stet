// The fields for correcting when a match started and ended.
import ../desk
import ../rules/bracket { Boundary, Place }
import ./fields { TimeField }

pub view RecordedTimes(place: Place) {
  <RecordedTime key={place} label="Started at" place={place} boundary={:start}/>
  <RecordedTime key={place} label="Ended at" place={place} boundary={:end}/>
}

view RecordedTime(label: Str, place: Place, boundary: Boundary) {
  minute = desk.night.progress(place)?.time_of(boundary) else return

  <TimeField
    label={label}
    minute={minute}
    on.change={desk.make([:correct(place, boundary, value, desk.now)])}
  />
}
