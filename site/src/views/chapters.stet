// The night's second page, which has the detail.
import widgets/tabs
import ../rules/night { Night }
import ./closing { CloseButton }
import ./log { CopyButton, NightLog }
import ./plan { NightPlan }
import ./servers { Servers }
import ./way_back { WayBack }

pub table Chapter | title: Str {
  servers         | "Servers"
  way_back        | "Way back"
  log             | "Log"
  plan            | "Plan"
}

var chapter = Chapter.servers

pub fn turn_to(wanted: Chapter) {
  @chapter = wanted
  Window.scroll_to("second-page")
}

pub view Chapters(night: Night) {
  task begin_at_the_first { @chapter = :servers }

  <section class="leaf" id="second-page">
    <tabs.Tabs
      id="chapters"
      aria-label="Chapters"
      items={Chapter.all}
      selected={@chapter}
      on.select={@chapter = value}
    >
      view label(item) { {item.title} }
    </tabs.Tabs>
    <tabs.Panel id="chapters" class="chapter">
      match @chapter {
        :servers => <Servers/>
        :way_back => <WayBack/>
        :log => <NightLog/>
        :plan => <NightPlan night={night}/>
      }
    </tabs.Panel>
    <footer class="buttons"><CopyButton/><CloseButton/></footer>
  </section>
}
