// Where the designer says what her page needs.
import icons { Icon }
import widgets/menus
import ./brand_field { BrandField }
import ./fixed_colors { FixedColors }
import ./roles_editor { RolesEditor }
import ./studio
import ./templates { Template }

pub view BriefPane() {
  <header class="pane-title">
    <h2>"Your page"</h2>
    <menus.Menu class="ghost small">
      view label() { "Start from" <Icon name={icons.chevron_down}/> }
      for template in Template.all {
        <menus.MenuItem on.click={studio.change(it => it.start_from(template))}>
          {template.label}
        </menus.MenuItem>
      }
    </menus.Menu>
  </header>
  <BrandField/>
  <FixedColors/>
  <RolesEditor brief={studio.brief}/>
}
