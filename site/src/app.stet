import icons { Icon }
import notices { Notice, Notices }
import widgets/dialog
import ./audio { Audio, BrowserAudio }
import ./briefing { Briefing }
import ./controls { Controls }
import ./engagements { Engagements }
import ./game
import ./keys
import ./logbook
import ./metronome  // Nothing calls this, but its tasks start with the page.
import ./newspaper { Newspaper, PaperToggle, SpecialEdition }
import ./paper
import ./ribbons { Ribbons }
import ./route_map { RouteMap }
import ./scene { Scene }
import ./speaker
import ./touring

with Audio = BrowserAudio {}

// Nothing on the page starts a tour afresh, which erases its special edition, without a yes.
claim before logbook.restart(_) { dialog.confirm returned true }

view Page() {
  var is_choosing = false

  fn choose() {
    game.pause()
    @is_choosing = true
  }

  // The focus would otherwise go back to the header, and Space would open the list again.
  action close_list() {
    restart if running

    @is_choosing = false
    await next_draw()
    Window.focus("baton")
  }

  <main class="dark" on.keydown={keys.handle(event)}>
    <header>
      <h1><em>"Sorry,"</em>" Wrong Anthem"</h1>
      <Notices class="notices" show={Message}/>
      <Notices class="notices" show={Message} status/>
      <button class="ghost" on.click={choose()}><Icon name={icons.medal}/>"Engagements"</button>
      <button
        class="ghost icon"
        aria-label="Mute"
        aria-pressed={speaker.is_muted}
        on.click={speaker.toggle_mute()}
      >
        if speaker.is_muted { <Icon name={icons.volume_x}/> } else { <Icon name={icons.volume_2}/> }
      </button>
    </header>
    <Scene>
      if game.has_paper { <PaperToggle/> }
    </Scene>
    <div class="stand">
      <Ribbons/>
      if game.phase == :briefing { <Briefing key={paper.sheet}/> }
      if game.has_paper and not paper.is_aside {
        if touring.shown is some(ended) and ended.stage == :closed {
          <SpecialEdition key={paper.sheet} ended={ended}/>
        } else {
          <Newspaper key={paper.sheet}/>
        }
      }
    </div>
    <RouteMap/>
    <Controls/>
    if @is_choosing { <Engagements on.close={close_list()}/> }
    <dialog.ConfirmDialog/>
  </main>
}

// Stet would otherwise put its notices, such as that a save has failed, over the big button.
view Message(notice: Notice) {
  <span>{notice.text}</span>
  for offered in notice.choices key offered.choice {
    <notices.Button
      class="ghost"
      notice={notice}
      choice={offered.choice}
      aria-label={offered.label}
    >
      if offered.choice == :dismiss { <Icon name={icons.x}/> } else { {offered.label} }
    </notices.Button>
  }
}
