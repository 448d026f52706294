// A speedometer, with the permitted speed as an arc round its rim.
import ./rules/units { Speed, one_kmh }
import ./wording

const full_scale = 140 * one_kmh
const sweep = 270.0

pub view Dial(speed: Speed, permitted: Speed) {
  <svg class="dial" class.over={speed > permitted} viewBox="-60 -60 120 108" aria-hidden="true">
    <path class="rim" d={arc(0, full_scale)}/>
    <path class="allowed" d={arc(0, permitted)}/>
    if speed > permitted { <path class="too-fast" d={arc(permitted, speed)}/> }
    for mark in 0..=full_scale by 20 * one_kmh {
      (x, y) = spot(mark, 37.0)
      <line y1="-50" y2="-46" transform="rotate({angle(mark)})"/>
      <text x={x} y={y}>{wording.board(mark)}</text>
    }
    <path class="needle" d="M-3,0 L-0.8,-47 H0.8 L3,0 Z" transform="rotate({angle(speed)})"/>
    <circle r="16"/>
    <text class="reading">"{(speed + one_kmh / 2) / one_kmh}"</text>
    <text y="38">"km/h"</text>
  </svg>
}

// In degrees clockwise from straight up.
fn angle(speed: Int) -> F64 {
  (F64(min(speed, full_scale)) / F64(full_scale) - 0.5) * sweep
}

fn spot(speed: Int, radius: F64) -> (F64, F64) {
  turn = angle(speed).to_radians()
  ((radius * turn.sin()).round_to(2), (-radius * turn.cos()).round_to(2))
}

fn arc(from: Int, to: Int) -> Text {
  (start, end) = (spot(from, 54.0), spot(to, 54.0))
  is_long = angle(to) - angle(from) > 180.0
  "M{start.0},{start.1} A54,54 0 {if is_long { 1 } else { 0 }} 1 {end.0},{end.1}"
}
