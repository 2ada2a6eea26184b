import ../rules/customs { Standing }
import ../story/lore

pub view StandingBadge(standing: Standing) {
  <span
    class="badge"
    class.success={standing is :kept | :merged}
    class.warning={standing == :parted}
    class.danger={standing is :lapsed(_)}
  >
    {lore.label(standing)}
  </span>
}
