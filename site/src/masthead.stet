// The top of the page, and the guide that opens from it.
import icons { Icon }
import widgets/dialog
import ./progress { Progress }
import ./skills { Lamps }

pub view Masthead(standing: Progress) {
  var shows_guide = false

  <header class="masthead">
    <img src="/roundel.svg" alt="" width="40" height="40"/>
    <div class="title">
      <h1>"Reading the Train Graph"</h1>
      <p>"A controller's drill on Mumbai's Western line"</p>
    </div>
    <Lamps standing={standing}/>
    <button type="button" class="ghost" aria-label="How to read it" on.click={@shows_guide = true}>
      <Icon name={icons.book_open}/><span class="wide-only">"How to read it"</span>
    </button>
  </header>
  if @shows_guide { <Guide on.close={@shows_guide = false}/> }
}

view Guide(on.close) {
  <dialog.Dialog aria-labelledby="guide" on.close={on.close()}>
    <h2 id="guide">"How to read a train graph"</h2>
    <ul>
      <li>
        <strong>"Each line is a train."</strong>
        " Time runs to the right, a minute to each fine rule, and the stations run down the side. The steeper the line, the faster the train."
      </li>
      <li>
        <strong>"Most charts have two tracks."</strong>
        " Lines that fall are on the Down track, and lines that rise are on the Up. Fast and stopping trains share their track, and can't overtake."
      </li>
      <li>
        <strong>"Some have a slow and a fast track each way."</strong>
        " A line is single on a slow track and double on a fast one, whatever its color. Trains on parallel tracks overtake freely. On the strips, the fast tracks are outermost."
      </li>
      <li>
        <strong>"A line that changes at Bandra"</strong>
        " is a fast train crossing over. It's on its new track from Bandra on, and keeps its booked turn there. If it's held for Bandra, it waits at its old track's signal, and the next train on that track may have to wait behind it."
      </li>
      <li>
        <strong>"The gap is counted at stations,"</strong>
        " from one train leaving to the next arriving or running through. Exactly the gap is enough."
      </li>
      <li>
        <strong>"One train is delayed,"</strong>
        " and makes up no time. Name the first train that's due at a station inside the gap behind it, on its track there, and that station. If two tie, either is right. Sometimes nobody is held."
      </li>
      <li>
        <strong>"A held train holds up others."</strong>
        " Busier charts also ask which trains end up late. That's marked, but only the first hold moves you up or down."
      </li>
      <li>
        <strong>"A line that begins at Bandra"</strong>
        " is a train coming out of the siding there. It waits for its turn like any other."
      </li>
    </ul>
    <footer><button type="button" class="primary" on.click={on.close()}>"Got it"</button></footer>
  </dialog.Dialog>
}
