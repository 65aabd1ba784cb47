// Lays out the function's parameters: an array for each input and output, as it's declared.
import ./draft { Draft }
import ./group { Group }
import ./layout
import ./loops { Array, Parameter }
import ./model { Tensor }

// Two entries share a slot exactly when the tensor's declaration makes them equal, and the slots
// are in its notation.
spec fn is_stored_as_declared(parameter: Parameter, tensors: [Tensor], arrays: [Array]) -> Bool {
  tensors.get(parameter.tensor) is some(tensor)
    and arrays.get(parameter.array) is some(array)
    and array.layout.sizes == tensor.sizes
    and layout.stores_once(array.layout, tensor.symmetries)
    and layout.is_in(array.layout, tensor.notation)
}

fn add_parameter(edit draft: Draft, tensor: Tensor) -> Int {
  claim draft.extends(old draft)
  claim draft.arrays.get(result) is some(array)
    and array.layout.sizes == tensor.sizes
    and layout.stores_once(array.layout, tensor.symmetries)
    and layout.is_in(array.layout, tensor.notation)

  declared = Group(tensor.sizes.size, tensor.symmetries)
  spec kept = declared.generators
  array = draft.add_array(tensor.name, tensor.role, tensor.sizes, declared, tensor.notation)
  proof layout.spare_symmetries_change_nothing(draft.arrays[array].layout, kept, tensor.symmetries)
  array
}

// Each input and output is a parameter, in order, and is stored as it's declared.
pub spec fn are_as_declared(parameters: [Parameter], tensors: [Tensor], arrays: [Array]) -> Bool {
  parameters.map(parameter => parameter.tensor)
      == range_list(0, tensors.size).filter(id => tensors[id].role != :intermediate)
    and every parameter in parameters { is_stored_as_declared(parameter, tensors, arrays) }
}

pub fn add_parameters(edit draft: Draft, tensors: [Tensor]) -> List<Parameter> {
  claim are_as_declared(result, tensors, draft.arrays)
    and result.all_distinct(parameter => parameter.tensor)

  var parameters = List<Parameter>()
  for id, tensor in tensors {
    invariant parameters.map(parameter => parameter.tensor)
      == range_list(0, id).filter(each => tensors[each].role != :intermediate)
    invariant every parameter in parameters {
      parameter.tensor < id and is_stored_as_declared(parameter, tensors, draft.arrays)
    }

    if tensor.role == :intermediate { continue }
    array = add_parameter(edit draft, tensor)
    parameters.push(Parameter { tensor: id, array })
  }

  parameters
}
