import ../logbook
import ../paint/colors

// A section's name, with the color that it has everywhere on the page.
pub view SectionName(section: Int) {
  name = logbook.shown.sections.get(section)?.name else return

  <span class="section-name">
    <i style.background-color={colors.of_section(section)}></i>{name}
  </span>
}
