// A card for each pod, along the bottom of the window. Pressing one follows that pod.
import ./input
import ./picture/hues
import ./report { PodReport }

pub view Cards(pods: [PodReport]) {
  <ul class="cards" aria-label="Pods">
    for pod in pods { <li><Card pod={pod}/></li> }
  </ul>
}

view Card(pod: PodReport) {
  is_followed = input.watching == :pod(pod.id)

  <button
    class="plain pod"
    aria-pressed={is_followed}
    style.color={hues.of_pod(pod.id).css}
    on.click={input.watch(if is_followed { :everything } else { :pod(pod.id) })}
  >
    <span class="about"><strong>"{pod.name} pod"</strong><small>{pod.range}</small></span>
    <span class="air" aria-hidden="true">
      for lungs in pod.lungs {
        <span class="lungs" class.breathing={lungs.is_breathing} class.calf={lungs.is_calf}>
          <span style.height="{lungs.percent}%"></span>
        </span>
      }
    </span>
    <span class="doing">{pod.status}</span>
  </button>
}
