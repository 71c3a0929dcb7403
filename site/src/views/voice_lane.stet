// The announcer's breaks on the timeline.
import icons { Icon }
import ../rules/timeline { Break }
import ../state/studio

pub view VoiceLane() {
  <div class="voice-lane" role="group" aria-label="Announcer">
    for index, talk in studio.timeline.breaks key index { <Talk index={index} talk={talk}/> }
  </div>
}

view Talk(index: Size, talk: Break) {
  live percent = 100.0 / F64(studio.timeline.length)

  <button
    class="plain talk"
    style.left="{F64(talk.start) * @percent}%"
    style.width="{F64(talk.length()) * @percent}%"
    aria-label="Break {index + 1}"
  >
    <Icon name={icons.mic}/>
    <span class="script">{talk.words}</span>
  </button>
}
