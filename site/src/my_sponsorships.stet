// The reader's own sponsorships, with a slot for each that they may hold.
import icons { Icon }
import ../../src/cards { Card }
import ./sponsor_buttons { Stake }
import ./task_title { TaskLink }

pub view MySponsorships(sponsored: List<Card>, limit: Int) {
  <div class="stack my-sponsorships">
    <h2>"Your sponsorships"</h2>
    <ul>
      for card in sponsored {
        <li class="slot">
          <Icon name={icons.flame} class="lit"/>
          <div>
            <TaskLink card={card}/>
            <Stake card={card}/>
          </div>
        </li>
      }
      for _ in sponsored.size..limit {
        <li class="slot free"><Icon name={icons.flame}/>"Free to spend"</li>
      }
    </ul>
  </div>
}
