// The buttons for whatever the server offers the reader to do with a task.
import ../../src/cards { Card }
import ./sponsor_buttons { SponsorButton, WithdrawButton }
import ./work_buttons {
  CheckInButton, PutBackButton, ReopenButton, StartButton, TakeOverButton, WorkerButtons,
}

pub view TaskButtons(card: Card) {
  <div class="task-buttons">
    if card.offers.has(:sponsor) { <SponsorButton card={card}/> }
    if card.offers.has(:withdraw) { <WithdrawButton card={card}/> }
    if card.offers.has(:start) { <StartButton card={card}/> }
    if card.offers.has(:check_in) { <CheckInButton card={card}/> }
    if card.offers.has(:take_over) and card.work is some(work) {
      <TakeOverButton card={card} assignment={work}/>
    }
    if card.offers.has(:put_back) and card.work is some(work) {
      <PutBackButton card={card} assignment={work}/>
    }
    if card.offers.has(:close) and card.work is some(work) {
      <WorkerButtons card={card} assignment={work}/>
    }
    if card.offers.has(:reopen) { <ReopenButton card={card}/> }
  </div>
}
