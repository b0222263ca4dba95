// The fields that a notice and a bid share.
import editing { Draft }
import ../../share/notice { Channel }
import ../../share/warsaw { Reading, Season }
import ./layout { Field }
import ./timeline { ChannelIcon }

pub view TimeFields(edit reading: Draft<Reading>) {
  live is_repeated = @reading.day.value() is some(day)
    and @reading.clock.value() is some(clock)
    and warsaw.is_repeated(day, clock)

  <div class="pair">
    <Field label="Day" type="date" value={edit @reading.day} required/>
    <Field label="Time in Warsaw" type="time" step="1" value={edit @reading.clock} required/>
  </div>
  if @is_repeated {
    <label>
      "The clocks showed that time twice. Which was it?"
      <select value={edit @reading.season} required>
        <option value=""></option>
        for season in Season.all key season { <option value={season.name}>{season.label}</option> }
      </select>
    </label>
  }
}

// None is chosen at first, since a wrong default would change who is bound by what.
pub view ChannelField(legend: Str, edit channel: Draft<Channel>) {
  <fieldset class="choices">
    <legend>{legend}</legend>
    for choice in Channel.all key choice {
      <label class="lane-{choice.name}">
        <input type="radio" name="channel-choice" value={choice.name} checked={edit @channel}/>
        <ChannelIcon channel={choice}/>
        {choice.label}
      </label>
    }
  </fieldset>
}
