import ./page/lane { Lane }

view Page() {
  <Lane/>
}
