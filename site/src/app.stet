// Chooses the screen. Its address is only a query, so the site works on any static host.
import site
import ./rules/catalog
import ./views/street { Street }
import ./views/studio { Studio }
import ./views/workbench { Workbench }

const config = site.Config { base: "./" }

view Page(order: Text = "", room: Text = "") at "/" {
  if catalog.find(order) is some(found) {
    <Workbench key={found.id} order={found}/>
  } else if room == "studio" {
    <Studio/>
  } else {
    <Street/>
  }
}
