// Chooses the screen. Its address is only a query, so the site works on any static host.
import site
import ./rules/catalog
import ./views/gift { Gift }
import ./views/street { Street }
import ./views/studio { Studio }
import ./views/workbench { Workbench }

const config = site.Config { base: "./" }

view Page(order: Text = "", room: Text = "", gift: Text = "") at "/" {
  if catalog.find(order) is some(found) {
    <Workbench key={found.id} order={found}/>
  } else if gift != "" {
    <Gift key={gift} code={gift}/>
  } else if room == "studio" {
    <Studio/>
  } else {
    <Street/>
  }
}
