// The walker, who faces us with both arms out.
import math { pi }

import ../rules/body { Side }
import ./pose { Limb, Pose, outward }

pub type Expression = confident | straining | horrified | glum | delighted

// `stride` counts steps, and the feet are together at each whole number.
pub view Person(pose: Pose, expression: Expression, stride: F64 = 0.0) {
  <g class="person {expression.name}">
    <Leg hip={-22.0} stride={stride + 1.0}/>
    <Leg hip={22.0} stride={stride}/>
    for side in Side.all { <ArmOut limb={pose.limb(side)} side={side}/> }
    <path
      fill="#3f9fa8"
      stroke-width="2.5"
      d="M-52-272Q-50-286-22-288H22Q50-286 52-272L48-138Q0-128-48-138Z"
    />
    <path
      d="M-44-240q44 10 88 0M-43-205q43 10 86 0M-42-170q42 10 84 0"
      stroke="#fff6e4"
      stroke-width="9"
    />
    <g transform="translate(0 -326)"><Head expression={expression}/></g>
  </g>
}

// A thick line with an outline.
view Tube(path: Str, width: Int, color: Literal) {
  <path d={path} stroke-width={width + 5}/>
  <path d={path} stroke-width={width} stroke={color}/>
}

const skin: Literal = "#e9b189"

view Leg(hip: F64, stride: F64) {
  live foot_x = hip * 1.2 + 40.0 * (stride * pi).sin()

  // A foot only lifts while it's swinging forward.
  live lift = 26.0 * max(0.0, (stride * pi).cos()) * (stride * pi).sin().abs().sqrt()

  <Tube
    path="M{hip} -140Q{(hip + @foot_x) / 2.0 + 10.0 + @lift} -78 {@foot_x} {-26.0 - @lift}"
    width={28}
    color="#3d5a98"
  />
  <path
    transform="translate({@foot_x} {-@lift})"
    d="M-17 0V-20H12Q36-16 36 0Z"
    fill="#fff"
    stroke-width="2.5"
  />
}

view ArmOut(limb: Limb, side: Side) {
  <Tube path="M{limb.elbow.svg()}L{limb.hand.svg()}" width={19} color={skin}/>
  <Tube
    path="M{limb.shoulder.svg()}L{limb.elbow.svg()}L{limb.elbow.toward(limb.hand, 0.35).svg()}"
    width={26}
    color="#3f9fa8"
  />
  <g class="hand-{side.name}" transform="translate({limb.hand.svg()}) scale({outward(side)} 1)">
    // The finger reddens and uncurls as its grip runs out.
    finger = "M8-3Q40 8 {38.0 + limb.strain * 10.0} {-22.0 + limb.strain * 18.0}"
    <Tube path={finger} width={9} color={skin}/>
    <path d={finger} stroke-width="9" stroke="#e0203c" opacity={limb.strain * limb.strain}/>
    <circle r="17" fill={skin} stroke-width="2.5"/>
    <path d="M6 3h10M4 10h8"/>
  </g>
}

view Head(expression: Expression) {
  <g stroke-width="2.5">
    for ear in [-43, 43] { <circle cx={ear} cy="4" r="8" fill={skin}/> }
    <ellipse rx="42" ry="45" fill={skin}/>
    <path
      d="M-43-4C-56-44-24-60 0-54L6-66L14-54L28-60V-48Q50-38 43-4Q36-26 24-28Q-6-18-28-30Q-38-22-43-4"
      fill="#5a3825"
    />
    <path
      d="M-26 16h0M30 16h0"
      stroke="#e8786a"
      stroke-width="14"
      opacity={if expression == :straining { 0.9 } else { 0.4 }}
    />
    match expression {
      :confident => {
        <path d="M-13 1v3M19 1v3" stroke-width="7"/>
        <path d="M-22-11l16 2M11-12l16-5M-9 24q15 9 26-5"/>
      }
      :straining => {
        <path d="M-21-4l13 6l-13 5M27-4l-13 6l13 5" stroke-width="3.5"/>
        <rect x="-14" y="19" width="34" height="14" rx="6" fill="#fff"/>
        <path d="M-5 19v14M3 19v14M11 19v14" stroke-width="1.5"/>
        <path d="M58-34q10 15 0 15t0-15M-60-24q10 15 0 15t0-15" fill="#8fd3ff" stroke-width="1.5"/>
      }
      :horrified => {
        for eye in [-13, 19] { <circle cx={eye} r="11" fill="#fff"/> }
        <path d="M-13 4h0M19 4h0" stroke-width="6"/>
        <ellipse cx="3" cy="28" rx="9" ry="11" fill="#7a2b2b"/>
      }
      :glum => {
        <path d="M-13 3v3M19 3v3" stroke-width="7"/>
        <path d="M-22-6l15-7M28-6l-15-7M-9 30q12-11 24 0"/>
      }
      :delighted => {
        <path d="M-21 4q8-12 16 0M11 4q8-12 16 0" stroke-width="3.5"/>
        <path d="M-14 17H20Q18 37 3 37T-14 17" fill="#fff"/>
      }
    }
  </g>
}
