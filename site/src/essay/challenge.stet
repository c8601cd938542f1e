import icons { Icon }

// Something to try with the controls, which is ticked for as long as it's met.
pub view Challenge(is_met: Bool, children: view()) {
  <p class="challenge" class.met={is_met} role="status">
    <Icon name={if is_met { icons.circle_check } else { icons.target }}/>
    <span>
      <b>
        if is_met { "Done: " } else { "Try this: " }
      </b> children()
    </span>
  </p>
}
