// The first screen, which lists the faults.
import icons { Icon }
import extra/data_table { Query }
import widgets/tabs
import ../../src/account
import ../../src/board { Queue }
import ../../src/paths
import ./fault_table { FaultTable }
import ./layout { Shell }

// The address has the table's search, filters, order and page, so that going Back keeps them.
view BoardScreen(
  edit queue: Queue = :open,
  edit search: Text = "",
  edit filter: Text = "",
  edit sort: Text = "",
  edit page: Int = 1,
  edit page_size: Int = 25,
) at "/" in Shell {
  live me = await Server.account.me()
  live all_paths = await Server.paths.list()
  live sizes = await Server.board.sizes()
  live rows = await Server.board.rows(@queue)
  live is_set_up = @all_paths.any(path => not path.components.is_empty())
  live query = Query {
    search: @search,
    filter: @filter,
    sort: @sort,
    page: @page,
    page_size: @page_size,
  }

  fn show(next: Query) { (@search, @filter, @sort, @page, @page_size) = next.parts() }

  <header>
    <hgroup>
      <h1>"Faults"</h1><p>"Each has one owner, and moves only where the evidence points."</p>
    </hgroup>
    if @is_set_up {
      <a class="button primary" href="/new-fault"><Icon name={icons.plus}/>"Open a fault"</a>
    }
  </header>
  if @is_set_up {
    <tabs.Tabs
      id="queues"
      aria-label="Queues"
      items={Queue.all}
      selected={@queue}
      on.select={
        if value != @queue { show(Query {}) }
        @queue = value
      }
    >
      view label(tab) {
        size = @sizes.first_where(it => it.queue == tab)?.size else 0
        "{tab.title} "
        <span class="badge" class.disputed={tab is :architect and size > 0}>"{size}"</span>
      }
    </tabs.Tabs>
    <tabs.Panel id="queues">
      <FaultTable
        key={@queue}
        queue={@queue}
        rows={@rows}
        all_paths={@all_paths}
        query={@query}
        on.query={show(value)}
      />
    </tabs.Panel>
  } else if @me.is_architect {
    <FirstSteps/>
  } else {
    <p class="empty">"Faults can be opened once an architect has listed a signal path."</p>
  }
}

view FirstSteps() {
  <section class="card stack form-page">
    <h2>"Set up the board"</h2>
    <ol class="list">
      <Step title="1. Add the teams" href="/teams">
        "Each component and each fault is owned by one."
      </Step>
      <Step title="2. List a signal path" href="/paths">
        "Put its components in the order that the signal passes through them."
      </Step>
      <Step title="3. Put engineers on their teams" href="/people">
        "They can then open faults and record findings."
      </Step>
    </ol>
  </section>
}

view Step(title: Str, children: view(), ...a) {
  <li><div><a ...>{title}</a><small>children()</small></div></li>
}
