// The period's statements, one at a time or all together, ready to print.
import icons { Icon }
import widgets/tabs
import ../parts/colors { Swatch }
import ../parts/heading { Heading }
import ../rules/account { accounts }
import ../rules/records { HaulerId }
import ../state/names { hauler_name }
import ../state/showing
import ../statements/close_button { CloseButton }
import ../statements/hauler_sheet { HaulerSheet }
import ../statements/owner_sheet { OwnerSheet }
import ../statements/printer { Printer }
import ../store
import ../words { dollars }

type Choice = hauler(HaulerId) | owner | everyone

var chosen: Choice? = none

pub view StatementsScreen() {
  live all = accounts(store.ledger, showing.settlement)
  live choices = store.haulers.map(it => Choice.hauler(it.id)) + [Choice.owner, Choice.everyone]
  live shown = @choices.first_where(it => @chosen == it) else @choices[0]

  <Heading title="Statements" subtitle="What each hauler owes, and the loads behind it">
    <CloseButton/>
    <button class="primary" on.click={Printer.print()}>
      <Icon name={icons.printer}/>if @shown == :everyone { "Print all" } else { "Print" }
    </button>
  </Heading>
  <div class="chooser">
    <tabs.Tabs
      id="statements"
      class="choices"
      aria-label="Statements"
      items={@choices}
      selected={@shown}
      is_vertical
      on.select={@chosen = value}
    >
      view label(choice) {
        match choice {
          :hauler(id) => for position, it in @all
              if it.statement.hauler == id
              key it.statement.hauler {
            <span><Swatch position={position}/>{hauler_name(id)}</span>
            <span class="figure">{dollars(it.to_pay())}</span>
          }
          :owner => <span><span class="swatch owner"></span>"Owner's summary"</span>
          :everyone => <span>"All together"</span>
        }
      }
    </tabs.Tabs>
    <tabs.Panel id="statements" class="chosen">
      if @shown is :owner | :everyone { <OwnerSheet accounts={@all}/> }
      for position, it in @all
          if @shown == :everyone or @shown == :hauler(it.statement.hauler)
          key it.statement.hauler {
        <HaulerSheet account={it} position={position}/>
      }
    </tabs.Panel>
  </div>
}
