// A model of a browser, which knows what a log doesn't: which copy of a page each click was on.
import random

pub type Page = home | bins | rates | search
pub type Link = old_form | old_calendar

pub type Action =
  | click(Page)
  | open_tab(Page)
  | type_in(Page)  // in a new tab
  | click_dead_link(Link)
  | go_back(is_fetched: Bool)
  | reload
  | download
  | send_form

pub data Move { tab: u8, action: Action, is_quick: Bool }

pub type Content = page | results | error | file | sent_form | beacon

// What one click or typed address brought. `parent` is the load that the click was on.
pub data Load { address: Text, content: Content, parent: Size?, second: Int }

// A line of the log. Reloading and going back can fetch one load many times.
pub data Fetch { load: Size, second: Int }

pub type Browser {
  pub readonly loads: List<Load> = [],
  pub readonly fetches: List<Fetch> = [],
  tabs: List<List<Size>> = [],  // Each tab's history of loads.
  second: Int = 0,
  do_pages_repeat: Bool,           // If not, every load has an address of its own.
  has_scripts: Bool,               // If so, a script posts from each page as soon as it's fetched.
  keeps_hunt_apart: Bool = false,  // If so, the pages beyond a dead link have their own folder.
}

// The first tab starts on the home page.
pub fn browse(moves: [Move], do_pages_repeat: Bool, has_scripts: Bool) -> Browser {
  var browser = Browser { do_pages_repeat, has_scripts }
  browser.act(tab: 0, action: :type_in(:home))
  browser.make(moves, slow_seconds: 5)
  browser
}

// The first tab is on some page, and the second opens a dead link from outside the site. A slow
// move takes just the 3 seconds that a person needs.
pub fn browse_from_dead_link(first: Page, moves: [Move], keeps_hunt_apart: Bool) -> Browser {
  var browser = Browser { do_pages_repeat: true, has_scripts: false, keeps_hunt_apart }
  browser.act(tab: 0, action: :type_in(first))
  browser.tabs.push([browser.load("/old", :error, none)])
  browser.make(moves, slow_seconds: 3)
  browser
}

fn Browser.make(edit self, moves: [Move], slow_seconds: Int) {
  for move in moves {
    @second += if move.is_quick { 1 } else { slow_seconds }
    @act(Int(move.tab) % @tabs.size, move.action)
  }
}

fn Browser.act(edit self, tab: Size, action: Action) {
  current = @tabs.get(tab)?.last().map(load => load)
  match action {
    :click(page) => @tabs[tab].push(@load_page(page, current))
    :open_tab(page) => @tabs.push([@load_page(page, current)])
    :type_in(page) => @tabs.push([@load_page(page, none)])
    :click_dead_link(link) => @tabs[tab].push(@load(@address_for(link.name), :error, current))
    :go_back(is_fetched) => if @tabs[tab].size > 1 {
      _ = @tabs[tab].pop()
      if is_fetched { @act(tab, :reload) }
    }
    :reload => @fetch(current else return)
    :download => _ = @load("/{@loads.size}.pdf", :file, current)
    :send_form => {
      @second += 30
      _ = @load(@address_for("submit"), :sent_form, current)
      @second += 5
    }
  }
}

fn Browser.address_for(self, name: Str) -> Text {
  if @do_pages_repeat { "/{name}" } else { "/{name}/{@loads.size}" }
}

fn Browser.load_page(edit self, page: Page, parent: Size?) -> Size {
  is_apart = @keeps_hunt_apart and parent is some(clicked) and @is_past_dead_link(clicked)
  address = "{if is_apart { "/hunt" } else { "" }}{@address_for(page.name)}"
  @load(address, if page == :search { :results } else { :page }, parent)
}

fn Browser.load(edit self, take address: Text, content: Content, parent: Size?) -> Size {
  load = @loads.size
  @loads.push(Load { address, content, parent, second: @second })
  @fetch(load)
  load
}

fn Browser.fetch(edit self, load: Size) {
  @fetches.push(Fetch { load, second: @second })
  if @has_scripts and @loads[load].content is :page | :results | :error {
    _ = @load(@address_for("stats"), :beacon, load)
  }
}

// The log, as rows for samples.log_of.
pub fn Browser.rows(self, has_session_ids: Bool = false) -> Text {
  @fetches
    .map(fetch => {
      load = @loads[fetch.load]
      method = if load.content is :sent_form | :beacon { "POST " } else { "" }
      status = if load.content == :error { 404 } else { 200 }
      query: Text = if has_session_ids { "?sid={@session_of(fetch.load)}" } else { "" }
      referrer = load.parent.map(parent => " {@loads[parent].address}{query}") else ""
      "{fetch.second} {method}{load.address}{query} {status}{referrer}"
    })
    .join("; ")
}

// Typing in an address starts a session, which each click then carries on.
pub fn Browser.session_of(self, load: Size) -> Size { @way_to(load).last() else load }

// The loads whose clicks led to this one, from the nearest back to the one that was typed in.
pub fn Browser.way_to(self, load: Size) -> List<Size> {
  parent = @loads[load].parent else return []
  [parent] + @way_to(parent)
}

// Whether this load is a dead link, or clicks led to it from one.
pub fn Browser.is_past_dead_link(self, load: Size) -> Bool {
  ([load] + @way_to(load)).any(step => @loads[step].content == :error)
}

// Moves that are likelier than generated ones to make a long hunt among a few tabs.
pub fn wander(edit rng: random.Rng) -> List<Move> {
  var moves = List<Move>(), tab: u8 = 0
  dead_link_at = rng.below(6)
  for at in 0..dead_link_at + rng.between(2, 10) {
    if rng.chance(0.3) { tab = u8(rng.below(6)) }
    page = Page.all[rng.below(4)]
    action: Action = match if at == dead_link_at { 0 } else { rng.below(16) } {
      0 => :click_dead_link(Link.all[rng.below(2)])
      1..=4 => :click(page)
      5 => :open_tab(page)
      6 => :type_in(page)
      7..=10 => :go_back(rng.chance(0.6))
      11 => :reload
      12..=13 => :download
      else => :send_form
    }

    moves.push(Move { tab, action, is_quick: rng.chance(0.15) })
  }

  moves
}
